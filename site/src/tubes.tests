// These compare the chain with the textbook's formulas for a pipe and a bottle.

fn resonances(widths: [F64], up_to: Int) -> List<F64> {
  gains = List.filled_by(up_to / 5, step => gain(widths, F64(step * 5)))
  var peaks = List<F64>()
  for step in 1..gains.size - 1 {
    if gains[step] > max(gains[step - 1], gains[step + 1]) { peaks.push(F64(step * 5)) }
  }

  peaks
}

test "a plain pipe rings at odd numbers of quarter waves" {
  // It's 176 mm long, and its open end adds 0.8 of its radius, so that's 350,000 / (4 × 180) Hz.
  peaks = resonances(List.filled(44, 10.0), 3000)
  expect peaks.size == 3
  for i, expected in [486.0, 1458.0, 2431.0] { expect peaks[i].is_near(expected, 25.0) }
}

test "a chamber with a narrow neck rings as a bottle does" {
  // Helmholtz gives c / 2π × √(A / VL), with A = 12.57, V = 5,027 and L = 12 + 1.6.
  bottle = List.filled(37, 0.3) + List.filled(4, 20.0) + List.filled(3, 4.0)
  expect resonances(bottle, 1000).any(hertz => hertz.is_near(755.0, 15.0))
}

test "a steady breath passes through unchanged" {
  expect gain(List.filled(5, 10.0), 0.0).is_near(1.0, 0.01)
}

test "nothing passes a shut tube" { expect gain([10.0, 0.0, 10.0], each(100.0, 1000.0)) == 0.0 }

test "at a pipe's lowest resonance, the pressure falls from the shut end to the open one" {
  wave = standing_wave(List.filled(44, 10.0), 486.0)
  expect wave[0] > 0.99 and wave[22].is_near(0.72, 0.1) and wave[43] < 0.1
}
