import ./mouth { Mouth }

fn draft(link: Str, pick: Int) -> Draft {
  Draft { tune: Tune.parse(link) else panic("the link is damaged"), pick }
}

test "each touch changes the pick, adds one after it or takes it out" {
  (touch, link, pick) = each(
    (Touch.higher, "6.100-9.500-0.200", 1),
    (Touch.lower, "6.100-7.500-0.200", 1),
    (Touch.longer, "6.100-8.550-0.200", 1),
    (Touch.shorter, "6.100-8.450-0.200", 1),
    (Touch.double, "6.100-8.500-8.500-0.200", 2),
    (Touch.add_breath, "6.100-8.500-0.300-0.200", 2),
    (Touch.remove, "6.100-0.200", 1),
  )
  expect draft("6.100-8.500-0.200", 1).touched(touch, :c3) == draft(link, pick)
}

test "a breath has no overtone to change, and the last one gives its pick to the one before" {
  breath = draft("8.500-0.300", 1)
  expect breath.touched(:higher, :c3) is none and breath.touched(:lower, :c3) is none
  expect breath.touched(:double, :c3) == draft("8.500-0.300-0.300", 2)
  expect breath.touched(:remove, :c3) == draft("8.500", 0)
  expect draft("8.500-0.300", 0).touched(:remove, :c3) is none
}

test "Higher and Lower skip what's out of reach, and stop where that ends" {
  expect draft("4.60", 0).touched(:higher, :a2) == draft("6.60", 0)
  expect draft("19.60", 0).touched(:lower, :a2) == draft("17.60", 0)
  expect draft("6.60", 0).touched(:lower, :a2) is none
  expect draft("18.60", 0).touched(:higher, :d3) is none
  expect draft("19.60", 0).touched(:higher, :c3) is none
}

test "a note keeps its own mouth until its overtone is changed" {
  own = Voicing { overtone: 8, shape: Mouth { reach: 515, lift: 1000, lips: 450 } }
  found = Draft { tune: Tune { notes: [Note { voicing: own, milliseconds: 700 }] }, pick: 0 }
  expect found.touched(each(Touch.longer, Touch.shorter, Touch.double), :c3)?.picked().voicing
    == own
  expect found.touched(:higher, :c3) == draft("9.700", 0)
}

test "a tune that has been touched up in any way still has a link that opens" (
  touches: List<(Touch, Drone, u8)>,
) {
  var tune = draft("4.60-0.30-18.3980", 0).tune
  for (touch, drone, pick) in touches {
    tune =
      (Draft { tune, pick: Int(pick) % tune.notes.size }.touched(touch, drone) else continue).tune
    expect Tune.parse(tune.for_link()) == tune
  }
}
