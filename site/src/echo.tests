// A plain Fourier sum, as a share of what noise of the same power gives back at a typical pitch.
fn given_back(samples: [F32], hertz: F64, rate: SampleRate) -> F64 {
  var across = 0.0, up = 0.0, power = 0.0
  for i, sample in samples {
    across += F64(sample) * (tau * hertz * F64(i) / F64(rate)).cos()
    up += F64(sample) * (tau * hertz * F64(i) / F64(rate)).sin()
    power += F64(sample) * F64(sample)
  }

  across.hypot(up) / power.sqrt()
}

fn held_pitches() -> List<F64> {
  Drone.all.flat_map(drone => List.filled_by(20, i => F64((i + 1) * drone.centihertz) / 100.0))
}

// Plain noise moves a typical pitch by up to a decibel, so this is about 0.05 dB.
test "the echo gives back almost none of a held harmonic, over any drone and in either ear" {
  rate: SampleRate = each(8000, 16_000, 44_100, 48_000, 96_000)
  samples = burst(rate, each(0, 1))
  for hertz in held_pitches() { expect given_back(samples, hertz, rate) < 0.05 }
}

test "those harmonics still ring, a fifth of a second after they stop" {
  tail = burst(8000, each(0, 1))[1600..]
  pitches = held_pitches()
  expect math.sum_of(pitches, hertz => given_back(tail, hertz, 8000)) / F64(pitches.size) > 0.5
}

test "the echo dies away, and differs between the ears, even at the lowest rate" {
  rate: SampleRate = each(3000, 48_000)
  (left, right) = (burst(rate, 0), burst(rate, 1))
  expect left != right and left.all(sample => sample.abs() < 1.0)
  expect left[left.size - 100..].all(sample => sample.abs() < 0.001)
}
