// A room's echo is close to a burst of noise that dies away. But plain noise makes each held tone a
// little louder or softer, which can take 3 dB from an overtone's margin. So the pitches that the
// singer can hold are taken out of it, and it rings only as notes start, change and stop.
import math { tau }
import random
import ./phasor { Phasor }
import ./pitch { Drone, highest_overtone }
import ./synth { SampleRate }

const seconds = 1.8

// The burst ends at e to the minus this, which is 60 dB down.
const decay = 7.0

// Each ear has different noise.
pub fn burst(rate: SampleRate, ear: Int) -> List<F32> {
  size = (F64(rate) * seconds).to_int_clamped()
  fade = decay / F64(size)
  var noise = random.new(ear + 1), samples = List<F64>()
  for i in 0..size { samples.push((noise.float() - 0.5) * (-fade * F64(i)).exp()) }

  // Tones that fade twice as fast as the noise cancel it with the least change.
  angles = held_angles(rate)
  tones = canceling_tones(angles.map(angle => response(samples, angle)), angles, 2.0 * fade)
  for i, tone in tones { add_tone(edit samples, tone, angles[i], 2.0 * fade) }

  samples.map(sample => F32(sample))
}

// How far each harmonic of each drone turns in a sample, up to the highest overtone's neighbor.
fn held_angles(rate: SampleRate) -> List<F64> {
  Drone.all.flat_map(drone => {
    angle = tau * pitch.hertz(drone.centihertz) / F64(rate)
    List.filled_by(highest_overtone + 1, i => F64(i + 1) * angle).filter(it => it < tau / 2.0)
  })
}

// What a burst gives back of a held tone. This is a Fourier sum, by Goertzel's recurrence.
fn response(samples: [F64], angle: F64) -> Phasor {
  twice_cosine = 2.0 * angle.cos()
  var latest = 0.0, before = 0.0
  for sample in reverse samples {
    (before, latest) = (latest, sample - before + twice_cosine * latest)
  }

  Phasor { real: latest - before * angle.cos(), imaginary: -before * angle.sin() }
}

// A fading tone spills onto nearby pitches, so canceling one response disturbs the others. The
// closest two are half a hertz apart, and take this many rounds to settle.
const rounds = 40

fn canceling_tones(take left: List<Phasor>, angles: [F64], fade: F64) -> List<Phasor> {
  var tones = List.filled(angles.size, Phasor { real: 0.0, imaginary: 0.0 })
  for _ in 0..rounds {
    for i, angle in angles {
      excess = copy left[i]
      tones[i] -= excess
      for j, other in angles { left[j] -= excess.times(spill((other - angle) / fade)) }
    }
  }

  tones
}

// The response of a fading tone at a distance from its own pitch, as a share of that at its own.
fn spill(distance: F64) -> Phasor {
  Phasor { real: 1.0, imaginary: -distance } / (1.0 + distance * distance)
}

// Adds a fading tone whose response at its own pitch is `tone`.
fn add_tone(edit samples: [F64], tone: Phasor, angle: F64, fade: F64) {
  step = Phasor { real: angle.cos(), imaginary: angle.sin() } * (-fade).exp()
  start = tone * (2.0 * fade)
  (push, drag) = (2.0 * step.real, (-2.0 * fade).exp())
  var now = start.real, next = start.times(step).real
  for edit sample in samples {
    sample += now
    (now, next) = (next, push * next - drag * now)
  }
}
