// The band of light on the stone is the mouth's own resonance. It's worked out between the
// harmonics too, so it slides smoothly while the whistle steps from one to the next.
import ./curves { ease, mix }
import ./mouth { Mouth }
import ./pitch { Drone }
import ./spectrum { Spectrum, decibel }
import ./tubes

// The stone shows both neighbors of every overtone that can be named.
pub const harmonics_shown = pitch.highest_overtone + 1
const steps_per_harmonic = 4

// Brightnesses from 0 to 1, evenly spaced from no frequency at all to one past the last harmonic.
pub fn across_stone(shape: Mouth, drone: Drone) -> List<F64> {
  widths = shape.tube_widths()
  List.filled_by((harmonics_shown + 1) * steps_per_harmonic + 1, step => {
    multiple = F64(step) / F64(steps_per_harmonic)
    decibels = F64(spectrum.through_lips(widths, drone, max(multiple, 1.0))) / F64(decibel)

    // The drone's end is always loud, so it's shaded to leave the eye on the overtones.
    shade = mix(0.25, 1.0, ease((multiple - 1.5) / 5.5))
    shade * ((decibels + 46.0) / 46.0).clamp(0.0, 1.0).pow(1.7)
  })
}

// A brightness for each tube, which shows where in the mouth the loudest overtone rings.
pub fn along_tubes(shape: Mouth, sound: Spectrum) -> List<F64> {
  overtone = pitch.overtones().max_by(n => sound.level(n)) else panic("there are overtones")
  strength = mix(0.35, 1.0, ease(F64(sound.margin(overtone)) / F64(12 * decibel)))
  wave = tubes.standing_wave(shape.tube_widths(), pitch.hertz(sound.drone.times(overtone)))
  wave.map(pressure => pressure * strength)
}
