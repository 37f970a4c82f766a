test "every learned mouth whistles its overtone, and 6 to 14 are learned over every drone" {
  for drone in Drone.all {
    for overtone in pitch.overtones() {
      if mouth_for(overtone, drone) is some(shape) {
        expect Spectrum.of_mouth(shape, drone).whistle()?.overtone == overtone
      } else {
        expect overtone is not 6..=14
      }
    }
  }
}

test "settling slides the tongue a little, and never loses the overtone that was whistling" (
  reach: Amount,
  lips: Amount,
  drone: Drone,
) {
  shape = Mouth { reach, lift: mouth.full, lips }
  settled = settle(shape, drone)
  expect Mouth { ..settled, reach } == shape and (settled.reach - reach).abs() <= 75
  if Spectrum.of_mouth(shape, drone).whistle() is some(whistle) {
    expect Spectrum.of_mouth(settled, drone).whistle() == whistle
  }
}

test "a vowel is left as it is" {
  vowel = Mouth { reach: 333, lift: 100, lips: 900 }
  expect settle(vowel, :c3) == vowel
}
