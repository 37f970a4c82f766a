test "every learned mouth whistles its overtone, and just those that are in reach are learned" {
  (drone, lowest, highest) =
    each((Drone.a2, 6, 17), (Drone.b2, 5, 19), (Drone.c3, 5, 19), (Drone.d3, 4, 18))
  for overtone in pitch.overtones() {
    found = mouth_for(overtone, drone)
    expect (found is not none) == (lowest <= overtone <= highest)
    if found is some(shape) {
      expect Spectrum.of_mouth(shape, drone).whistle()?.overtone == overtone
    }
  }
}

test "settling slides the tongue a little, and never loses the overtone that was whistling" (
  reach: Amount,
  lips: Amount,
  drone: Drone,
) {
  shape = Mouth { reach, lift: mouth.full, lips }
  settled = settle(shape, drone)
  expect Mouth { ..settled, reach } == shape and (settled.reach - reach).abs() <= 75
  if Spectrum.of_mouth(shape, drone).whistle() is some(whistle) {
    expect Spectrum.of_mouth(settled, drone).whistle() == whistle
  }
}

// This tongue first whistles at 204, and last at 829.
test "a tongue settles from just 3 mm away on either side, and from no farther" {
  (reach, settled) = each((129, 204), (128, 128), (904, 829), (905, 905))
  shape = Mouth { reach, lift: 900, lips: 400 }
  expect settle(shape, :c3).reach == settled and would_settle(shape, :c3) == (settled != reach)
}

test "a vowel is left as it is" {
  vowel = Mouth { reach: 333, lift: 100, lips: 900 }
  expect settle(vowel, :c3) == vowel
}

// The rarest overtones need a tongue that's almost at the roof.
test "every overtone that a hand can find has a learned mouth" {
  set_time_limit(120s)
  (drone, lift) = (each(Drone.all), each(1000, 960))
  for reach in 0..=1000 by 20 {
    for lips in 0..=1000 by 10 {
      whistle = Spectrum.of_mouth(Mouth { reach, lift, lips }, drone).whistle() else continue
      expect mouth_for(whistle.overtone, drone) is not none
    }
  }
}
