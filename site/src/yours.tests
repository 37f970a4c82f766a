import test_tabs { BrowserTab, css, open_blank_tab, open_tab, wait }
import ./helpers {
  copied_link, drone_shown, golden_numbers, hertz_shown, load_sound, multiple_shown,
  open_with_sound, record, roll, sliders, store_yours, stored_as, struck_out,
}

with test_tabs

test "a recording outlasts a reload, and plays its own mouths in time" {
  set_time_limit(120s)
  tab = open_tab("/")
  tab.type("Lips open", "1000")
  tab.click("Save to K")
  record(tab, ["a", "k", "g"])
  tab.reload()
  load_sound(tab)
  tab.click("Clear K")
  tab.click("Yours")
  expect roll(tab) == "6 13 10"
  tab.click("Play")
  wait(450ms)
  expect multiple_shown(tab) == "×6"
  wait(500ms)
  expect sliders(tab) == ["570", "1000", "1000"]
}

test "an empty recording leaves the last one alone" {
  tab = open_tab("/")
  record(tab, ["d", "f"])
  record(tab, ["l"])
  expect tab.is_visible("Nothing was played, so nothing was kept.") and roll(tab) == "8 9"
}

test "Undo brings back the tune that was recorded over" {
  tab = open_tab("/")
  record(tab, ["d", "f"])
  record(tab, ["j"])
  expect roll(tab) == "12"
  tab.click("Undo")
  expect roll(tab) == "8 9"
}

test "a recording that can't be stored can still be played" {
  tab = open_tab("/")
  tab.set_storage_full(true)
  record(tab, ["d", "f"])
  expect roll(tab) == "8 9"
}

test "Undo brings back a tune that another tab recorded while this one was frozen" {
  tab = open_tab("/")
  store_yours(tab, stored_as("9.500", drone: none), is_heard: false)
  record(tab, ["j"])
  tab.click("Undo")
  expect roll(tab) == "9"
}

test "a recording keeps its drone, whichever is chosen afterward" {
  set_time_limit(120s)
  tab = open_tab("/")
  for button in ["D3", "Record", "Sing overtone 4", "Sing overtone 5", "Sing overtone 6"] {
    tab.click(button)
    wait(200ms)
  }

  tab.click("Finish")
  tab.reload()
  load_sound(tab)
  expect drone_shown(tab) == "C3"
  tab.click("Yours")
  expect drone_shown(tab) == "D3" and struck_out(tab) == ""
  tab.click("Play")
  wait(190ms)
  expect multiple_shown(tab) == "×4" and hertz_shown(tab) == "587.32 Hz"
  expect copied_link(tab) == "/?tune=4.200-5.200-6.200&drone=D3"

  for button in ["Stop", "A2", "Repeat", "Play"] { tab.click(button) }
  wait(1500ms)
  expect drone_shown(tab) == "A2" and struck_out(tab) == "4 5"
  expect copied_link(tab) == "/?tune=4.200-5.200-6.200&drone=A2"
  tab.reload()
  tab.click("Yours")
  expect drone_shown(tab) == "D3"
}

// The frequency of each note of the tune that has just begun, whose notes are 200 ms long.
fn pitches_played(tab: BrowserTab) -> List<Text> {
  tab.set_frame_rate(20)
  var pitches = List<Text>()
  for _ in 0..tab.count(css(".roll li")) {
    wait(199ms)
    pitches.push(hertz_shown(tab))
    wait(1ms)
  }

  pitches
}

test "a tune comes back at the pitches that were played, over any drone and by every way back" {
  set_time_limit(120s)
  (drone, other) = each(("A2", "D3"), ("B2", "A2"), ("C3", "B2"), ("D3", "C3"))
  tab = open_tab("/")
  tab.set_frame_rate(20)
  for button in [other, "Record", drone] { tab.click(button) }
  golden = golden_numbers(tab)
  var played = List<Text>()
  for overtone in [golden[0], golden[4], golden[golden.size - 1]] {
    tab.click("Sing overtone {overtone}")
    wait(200ms)
    played.push(hertz_shown(tab))
  }

  // The last note is longer, so that there's a tune to stop once it has been heard.
  wait(500ms)
  tab.click("Finish")
  friend = open_with_sound(copied_link(tab), browser: "friend")
  ways_back: List<(BrowserTab, List<Str>)> = [
    (friend, ["Play"]),
    (friend, ["Stop", other, "Hear it"]),
    (friend, ["Stop", other, "Sent to you", "Play"]),
    (tab, [other, "Yours", "Play"]),
    (tab, ["Stop", other, "Record", "Sing overtone 8", "Finish", "Undo", "Yours", "Play"]),
    (open_with_sound("/"), [other, "Play", "Yours"]),
  ]
  for (listener, buttons) in ways_back {
    for button in buttons { listener.click(button) }
    expect pitches_played(listener) == played
  }
}

test "a recording that was stored without a drone has all its notes, and leaves the drone alone" {
  tab = open_blank_tab()
  notes = [
    `{"voicing":{"overtone":9},"milliseconds":500}`,
    `{"voicing":{"overtone":13,"shape":{"reach":570,"lift":1000,"lips":1000}},"milliseconds":1000}`,
  ]
  store_yours(tab, `{"notes":[` + notes.join(",") + "]}")
  tab.visit("/")
  tab.click("A2")
  tab.click("Yours")
  expect roll(tab) == "9 13" and drone_shown(tab) == "A2"
}

test "Undo brings back a recording's drone for when it's next chosen, even if the notes are the same" {
  set_time_limit(120s)
  tab = open_tab("/")
  for drone in ["D3", "A2"] {
    tab.click(drone)
    record(tab, ["d"])
  }

  tab.click("Undo")
  expect drone_shown(tab) == "A2"
  tab.click("Yours")
  expect drone_shown(tab) == "D3"
}
