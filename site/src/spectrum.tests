// A spectrum that's level at -40 dB, apart from these harmonics.
fn with_peaks(peaks: [(Harmonic, Level)]) -> Spectrum {
  var levels: [Level; harmonic_count] = [-400; harmonic_count]
  for (harmonic, level) in peaks { levels[harmonic - 1] = level }
  Spectrum { drone: :a2, levels }
}

test "an overtone is named at 8 dB above both neighbors, and not a tenth under" {
  expect with_peaks([(8, -80), (9, 0), (10, -80)]).whistle()
    == Whistle { overtone: 9, frequency: 99000 }
  expect with_peaks([(8, -79), (9, 0)]).whistle() is none
  expect with_peaks([(9, 0), (10, -79)]).whistle() is none
}

test "nothing is named for level harmonics, a tie of neighbors or a faint peak" {
  expect with_peaks([]).whistle() is none
  expect with_peaks([(9, 0), (10, 0)]).whistle() is none
  expect with_peaks([(9, -251)]).whistle() is none
}

test "of two clear overtones the louder is named, or the lower if they tie" {
  expect with_peaks([(6, -50), (12, 0)]).whistle()?.overtone == 12
  expect with_peaks([(6, 0), (12, 0)]).whistle()?.overtone == 6
}

test "sliding a lifted tongue forward climbs the overtones one at a time" {
  var heard = List<Int>()
  for reach in 0..=900 by 5 {
    whistle = Spectrum.of_mouth(Mouth { reach, lift: 1000, lips: 400 }, :c3).whistle() else continue
    if heard.last() != whistle.overtone { heard.push(whistle.overtone) }
  }

  expect heard == [5, 6, 7, 8, 9, 10, 11, 12, 13]
}

test "a lowered tongue makes a vowel, and no whistle" (mouth: Mouth, drone: Drone) {
  expect Spectrum.of_mouth(Mouth { ..mouth, lift: 0 }, drone).whistle() is none
}

test "closing the lips makes no harmonic louder" (mouth: Mouth, drone: Drone) {
  open = Spectrum.of_mouth(mouth, drone)
  closed = Spectrum.of_mouth(Mouth { ..mouth, lips: 0 }, drone)
  for i, level in closed.levels { expect level <= open.levels[i] }
}

test "the voice has faded to the hum before the lips meet" (mouth: Mouth, drone: Drone) {
  ajar = Spectrum.of_mouth(Mouth { ..mouth, lips: 5 }, drone)
  closed = Spectrum.of_mouth(Mouth { ..mouth, lips: 0 }, drone)
  for i, level in ajar.levels { expect level <= max(closed.levels[i], -600) }
}
