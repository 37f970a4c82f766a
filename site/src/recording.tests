const eight = Voicing { overtone: 8 }

test "a recording starts at its first note, and keeps each length within the limits" {
  var recording = Recording()
  recording.stop_voice(100)
  expect recording.tune(:d3, 200) == Tune { drone: :d3 }
  recording.begin_note(eight, 5000)
  recording.begin_note(Voicing { overtone: 9 }, 5250)
  recording.begin_note(Voicing { overtone: 10 }, 5251)
  recording.begin_note(Voicing { overtone: 12 }, 60_000)
  expect recording.tune(:d3, 60_700).for_link() == "8.250-9.30-10.4000-12.700"
  expect recording.sketch(:d3).for_link() == "8.250-9.30-10.4000-12.1000"
}

test "a breath lasts from when the voice first stops, and one under 30 ms joins its note" {
  (next, link) = each(
    (829, "8.829-8.100"),
    (830, "8.800-0.30-8.100"),
    (4800, "8.800-0.4000-8.100"),
    (4801, "8.800-0.4000-8.100"),
  )
  var recording = Recording()
  recording.begin_note(eight, 0)
  recording.stop_voice(800)
  recording.stop_voice(820)
  expect recording.tune(:c3, next).for_link() == "8.800"
  recording.begin_note(eight, next)
  expect recording.tune(:c3, next + 100).for_link() == link
}

// The last of them begins at 0, and each before it lasts 100 ms.
fn with_notes(count: Int) -> Recording {
  var recording = Recording()
  for i in 1..=count { recording.begin_note(eight, (i - count) * 100) }
  recording
}

test "a recording is full when a 201st note or breath would begin, and no sooner" {
  (count, stopped, is_full, ending) = each<(Int, Int?, Bool, Str)>(
    (198, 400, false, "8.400-0.100-9.500"),
    (199, 400, true, "8.100-8.400"),
    (199, 490, false, "8.500-9.500"),
    (199, none, false, "8.500-9.500"),
    (200, 400, true, "8.100-8.400"),
    (200, none, true, "8.100-8.500"),
  )
  var recording = with_notes(count)
  expect not recording.is_full
  if stopped is some(at) {
    recording.stop_voice(at)
    expect recording.is_full == (count == 200)
  }

  recording.begin_note(Voicing { overtone: 9 }, 500)
  expect recording.is_full == is_full and recording.tune(:c3, 1000).for_link().ends_with(ending)
}
