// The band of light on the stone is the mouth's own resonance. It's worked out between the
// harmonics too, so it slides smoothly while the whistle steps from one to the next.
import math
import ./curves { ease, mix }
import ./mouth { Mouth }
import ./pitch { Drone }
import ./spectrum { Spectrum, decibel }
import ./tubes

// The stone shows both neighbors of every overtone that can be named.
pub const harmonics_shown = pitch.highest_overtone + 1
const steps_per_harmonic = 4
const darkest_decibels = -46.0

// Brightnesses from 0 to 1, evenly spaced from no frequency at all to one past the last harmonic.
pub fn across_stone(shape: Mouth, drone: Drone) -> List<F64> {
  widths = shape.tube_widths()
  steps = (harmonics_shown + 1) * steps_per_harmonic + 1
  decibels = List.filled_by(steps, step => {
    F64(spectrum.through_lips(widths, drone, max(multiple_at(step), 1.0))) / F64(decibel)
  })

  // A vowel is loud all the way across. It's dimmed, or it would outshine a whistle.
  glare = 1.3 * max(math.sum(decibels) / F64(steps) + 17.0, 0.0)
  List.filled_by(steps, step => brightness(multiple_at(step), decibels[step] - glare))
}

fn multiple_at(step: Int) -> F64 { F64(step) / F64(steps_per_harmonic) }

fn brightness(multiple: F64, decibels: F64) -> F64 {
  // The drone's end is always loud, so it's shaded to leave the eye on the overtones.
  shade = mix(0.25, 1.0, ease((multiple - 1.5) / 5.5))
  shade * (1.0 - decibels / darkest_decibels).clamp(0.0, 1.0).pow(1.7)
}

// A brightness for each tube, which shows where in the mouth the loudest overtone rings.
pub fn along_tubes(shape: Mouth, sound: Spectrum) -> List<F64> {
  overtone = pitch.overtones().max_by(n => sound.level(n)) else panic("there are overtones")
  strength = mix(0.35, 1.0, ease(F64(sound.margin(overtone)) / F64(12 * decibel)))
  wave = tubes.standing_wave(shape.tube_widths(), pitch.hertz(sound.drone.times(overtone)))
  wave.map(pressure => pressure * strength)
}

test "a whistle gleams, and an open vowel doesn't" {
  expect across_stone(Mouth { reach: 840, lift: 1000, lips: 400 }, :c3).any(light => light > 0.9)
  expect across_stone(Mouth { reach: 840, lift: 0, lips: 1000 }, :c3).all(light => light < 0.6)
}
