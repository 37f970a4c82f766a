// These listen to the samples themselves.

const rate = 22_000
const whistling = Mouth { reach: 570, lift: 1000, lips: 400 }

// At this rate, a cycle of A2 is exactly 200 samples.
const cycle = 200

fn render(edit synth: Synth, count: Size) -> List<F64> {
  var samples = List.filled(count, F32(0.0))
  synth.fill(edit samples)
  samples.map(sample => F64(sample))
}

// A fifth of a second of a mouth's sound, once that's steady.
fn sing(shape: Mouth, drone: Drone) -> List<F64> {
  var synth = Synth(rate)
  synth.aim(Spectrum.of_mouth(shape, drone), 1.0)
  _ = render(edit synth, rate / 4)
  render(edit synth, rate / 5)
}

// The height of the sine at one frequency, by a Fourier sum under a Hann window.
fn height_at(samples: [F64], hertz: F64) -> F64 {
  var across = 0.0, up = 0.0
  for i, sample in samples {
    weighted = sample * (1.0 - (tau * F64(i) / F64(samples.size)).cos())
    across += weighted * (tau * hertz * F64(i) / F64(rate)).cos()
    up += weighted * (tau * hertz * F64(i) / F64(rate)).sin()
  }

  2.0 * across.hypot(up) / F64(samples.size)
}

fn power(samples: [F64]) -> F64 { math.dot(samples, samples) }

test "with any mouth, the wave repeats at the drone's pitch, and has the drone in it" (
  shape: Mouth,
) {
  samples = sing(shape, :a2)
  for i in cycle..samples.size { expect samples[i].is_near(samples[i - cycle], 1e-5) }
  expect height_at(samples, 110.0) > 0.01
}

test "the overtone that's named is heard 8 dB above its neighbors" {
  drone = each(Drone.a2, Drone.c3, Drone.d3)
  var named = 0
  for reach in 0..=1000 by 50 {
    shape = Mouth { ..whistling, reach }
    whistle = Spectrum.of_mouth(shape, drone).whistle() else continue
    samples = sing(shape, drone)
    (at, step) = (pitch.hertz(whistle.frequency), pitch.hertz(drone.centihertz))
    neighbor = max(height_at(samples, at - step), height_at(samples, at + step))
    expect 20.0 * (height_at(samples, at) / neighbor).log10() >= 7.99
    expect height_at(samples, at + step / 2.0) < height_at(samples, at) / 1000.0
    named += 1
  }

  expect named >= 5
}

test "closed lips keep under a tenth of the power, and none of the whistle" {
  (open, closed) = (sing(whistling, :c3), sing(Mouth { ..whistling, lips: 0 }, :c3))
  expect power(closed) < power(open) / 10.0
  expect height_at(closed, 1046.48) < height_at(open, 1046.48) / 1000.0
}

test "no run of sounds clips" (sounds: List<Spectrum>) {
  var synth = Synth(rate)
  for sound in sounds {
    synth.aim(sound, 1.0)
    expect render(edit synth, 400).all(sample => sample.abs() < 1.0)
  }
}

test "the voice starts without a click, and dies away to nothing" {
  var synth = Synth(rate)
  synth.aim(Spectrum.of_mouth(whistling, :c3), 1.0)
  expect render(edit synth, 10).all(sample => sample.abs() < 0.02)
  expect render(edit synth, 2000).any(sample => sample.abs() > 0.3)
  synth.aim(Spectrum.of_mouth(whistling, :c3), 0.0)
  _ = render(edit synth, rate / 2)
  expect power(render(edit synth, cycle)) == 0.0
}

test "harmonics that are too high for the sample rate are left out" {
  var synth = Synth(3000)
  synth.aim(Spectrum.of_mouth(whistling, :a2), 1.0)
  expect synth.targets.count(target => target > 0.0) == 13
}
