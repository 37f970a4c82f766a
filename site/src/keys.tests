test "a key never whistles any overtone but its own" (voicing: Voicing, drone: Drone) {
  shape = voicing.mouth_over(drone) else {
    // ear.tests says just which overtones have no learned mouth.
    expect ear.mouth_for(voicing.overtone, drone) is none
    return
  }

  expect Spectrum.of_mouth(shape, drone).whistle()?.overtone == voicing.overtone
}

test "a shape that's saved over one drone is refitted to another" {
  shape = Mouth { reach: 655, lift: 1000, lips: 400 }
  saved = Voicing.of_mouth(shape, :c3) else panic("that mouth whistles")
  expect saved.overtone == 9 and whistled_by(shape, :d3) == 8
  expect saved.mouth_over(:d3)?.reach == 735
}
