test "a link gives back the overtones and the rhythm" (tune: Tune) {
  plain = tune.notes.map(note => Note {
    ..note,
    voicing: note.voicing.map(it => Voicing { overtone: it.overtone }),
  })

  sent = Tune.parse(tune.for_link())
  if plain.any(note => note.voicing is not none) {
    expect sent?.notes == plain
  } else {
    expect sent is none
  }
}

test "a link may have a breath anywhere, but not only breaths" {
  for link in ["0.30-8.500", "8.500-0.4000", "8.500-0.500-0.500-9.500"] {
    expect Tune.parse(link)?.for_link() == link
  }

  for link in ["0.500", "0.500-0.500", "8.500-0.29", "8.500-0.4001", "8.500-1.500"] {
    expect Tune.parse(link) is none
  }
}

test "breaths count toward a link's 200" {
  expect Tune.parse("8.100-0.100-".repeat(99) + "8.100-0.100")?.sung_count() == 100
  expect Tune.parse("8.100-0.100-".repeat(100) + "8.100") is none
}

test "a damaged link is refused" {
  expect Tune.parse(each("", "8", "8.", "8.400-", "3.400", "20.400", "8.29", "8.4001", "x.400"))
    is none
}

test "a link may have 200 notes, and no more" {
  note = Note { voicing: Voicing { overtone: 8 }, milliseconds: 100 }
  expect Tune.parse("8.100-".repeat(199) + "8.100")?.notes == List.filled(200, note)
  expect Tune.parse("8.100-".repeat(200) + "8.100") is none
}

test "a link's drone is one of the four, or is left out" (drone: Drone) {
  expect Tune.from_link("8.500", drone.label)?.drone == drone
  expect Tune.from_link("8.500", none) == Tune.parse("8.500")
  expect Tune.from_link("8.29", drone.label) is none
  for label in ["", "E3", "d3", "D3 ", "D"] { expect Tune.from_link("8.500", label) is none }
}
