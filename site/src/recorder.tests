import test_tabs { BrowserTab, css, open_tab, wait }
import ./helpers {
  copied_link, drag_tongue, drone_shown, hold, is_sounding, multiple_shown, open_with_sound, roll,
  sliders, take_tongue,
}
import ./mouth { Amount }

with test_tabs

test "Record stops a tune that's playing, hears the stone too, and outlasts Escape" {
  tab = open_with_sound("/")
  tab.click("Play")
  tab.click("Record")
  wait(2s)
  expect tab.is_disabled("Play")
  tab.click("Sing overtone 14")
  tab.press("escape")
  expect not is_sounding(tab)
  tab.click("Finish")
  expect tab.is_visible("Recorded 1 note.") and roll(tab) == "14"
}

test "a recording finishes itself when a 201st note would begin" {
  set_time_limit(300s)
  tab = open_tab("/")
  tab.click("Record")
  for _ in 0..200 { tab.press("d") }
  expect tab.is_visible("Finish")
  tab.press("d")
  expect tab.is_visible("Recorded 200 notes.") and tab.count(css(".roll li")) == 200
}

test "the browser asks before a reload throws away a recording that's under way" {
  tab = open_tab("/")
  tab.click("Record")
  tab.press("a")
  tab.reload()
  expect tab.browser_messages() == ["Leave site?"]
}

test "a recording takes the drone that it's finished over, and finishing it makes no sound" {
  tab = open_tab("/")
  for button in ["D3", "Record", "Sing overtone 8", "B2"] { tab.click(button) }
  wait(1s)
  tab.click("Finish")
  expect not is_sounding(tab)
  tab.click("A2")
  tab.click("Yours")
  expect drone_shown(tab) == "B2"
}

// Keys are notes at once, so these need few frames.
fn recording_keys() -> BrowserTab {
  tab = open_tab("/")
  tab.set_frame_rate(2)
  tab.click("Record")
  tab
}

test "a note lasts until the next, the end of the voice or Finish, and a silence is a breath" {
  set_time_limit(120s)
  (holds_drone, last_wait, notes) = each(
    (false, 2s, "6.1000-0.1300-8.500-10.3700"),
    (false, 200ms, "6.1000-0.1300-8.500-10.3200"),
    (true, 2s, "6.2300-8.500-10.4000"),
  )
  tab = recording_keys()
  if holds_drone { tab.click("Hold the drone") }
  wait(1s)
  for (letter, held, pause) in [("a", 300ms, 2s), ("d", 300ms, 200ms), ("g", 3s, last_wait)] {
    hold(tab, letter, held)
    wait(pause)
  }

  tab.click("Finish")
  expect tab.is_visible("Recorded 3 notes.") and copied_link(tab) == "/?tune={notes}&drone=C3"
}

fn a_then_d(between: fn(BrowserTab)) -> Text {
  tab = recording_keys()
  hold(tab, "a", 100ms)
  between(tab)
  hold(tab, "d", 100ms)
  wait(2s)
  tab.click("Finish")
  copied_link(tab)
}

test "a breath is from 30 ms to 4 seconds" {
  (pause, notes) =
    each((720ms, "6.820-8.800"), (750ms, "6.800-0.50-8.800"), (10s, "6.800-0.4000-8.800"))
  expect a_then_d(_ => wait(pause)) == "/?tune={notes}&drone=C3"
}

test "Escape begins a breath at once" {
  link = a_then_d(tab => {
    wait(100ms)
    tab.press("escape")
    wait(1900ms)
  })

  expect link == "/?tune=6.200-0.1900-8.800&drone=C3"
}

test "a change of drone makes no note, and doesn't end a breath" {
  link = a_then_d(tab => {
    wait(1s)
    tab.click("B2")
    wait(2s)
  })

  expect link == "/?tune=6.800-0.2300-8.800&drone=B2"
}

test "breaths count toward the 200, and the one that would have been last is left out" {
  set_time_limit(300s)
  tab = recording_keys()
  for _ in 0..100 {
    hold(tab, "d", 100ms)
    wait(1s)
  }

  expect tab.is_visible("Finish")
  tab.key_down("d")
  expect tab.is_visible("Recorded 100 notes.")
  expect copied_link(tab) == "/?tune={"8.800-0.300-".repeat(99)}8.800&drone=C3"
}

// Sets the mouth, lets the voice stop, and presses Record.
fn recording_from(reach: Amount, lips: Amount) -> BrowserTab {
  tab = open_tab("/")
  tab.set_frame_rate(10)
  tab.type("Tongue forward", "{reach}")
  tab.type("Lips open", "{lips}")
  wait(1s)
  tab.click("Record")
  tab
}

fn finished_after(tab: BrowserTab, time: Duration) -> Text {
  wait(time)
  tab.click("Finish")
  copied_link(tab).strip_prefix("/?tune=") else panic("a link has its tune first")
}

test "dragging makes a note of each overtone that it stays on" {
  set_time_limit(120s)
  tab = recording_from(310, 400)
  take_tongue(tab)
  moves: List<(Duration, Amount, Text)> = [
    (500ms, 455, "×7"), (100ms, 565, "×8"), (400ms, 615, "None"), (100ms, 565, "×8"),
    (400ms, 615, "None"), (200ms, 565, "×8"), (300ms, 655, "×9"),
  ]
  for (pause, reach, multiple) in moves {
    wait(pause)
    drag_tongue(tab, reach)
    expect multiple_shown(tab) == multiple
  }

  // The picture has the note as soon as it's long enough, though the hand is still.
  wait(149ms)
  expect roll(tab) == "6 8 8"
  wait(1ms)
  expect roll(tab) == "6 8 8 9"
  wait(50ms)
  tab.pointer_up()
  expect finished_after(tab, 1800ms) == "6.600-8.1100-8.300-9.900&drone=C3"
}

test "dragging with the lips shut keeps nothing" {
  tab = recording_from(310, 0)
  take_tongue(tab)
  wait(300ms)
  drag_tongue(tab, 565)
  wait(300ms)
  tab.pointer_up()
  tab.click("Finish")
  expect tab.is_visible("Nothing was played, so nothing was kept.") and not tab.is_visible("Yours")
}

test "a slider makes a note, which plays back with its own mouth" {
  set_time_limit(120s)
  tab = recording_from(560, 450)
  expect multiple_shown(tab) == "None"
  tab.type("Tongue forward", "515")
  expect finished_after(tab, 2s) == "8.700&drone=C3"
  tab.press("a")
  wait(200ms)
  tab.click("Play")
  wait(400ms)
  expect sliders(tab) == ["515", "1000", "450"]
}

test "a hand that takes over from a key carries on with its note" {
  tab = recording_from(570, 400)
  hold(tab, "a", 500ms)
  take_tongue(tab)
  wait(1s)
  tab.pointer_up()
  expect finished_after(tab, 2s) == "6.2200&drone=C3"
}

test "a tongue that settles on an overtone makes a note, unless Escape has stopped the voice" {
  set_time_limit(120s)
  tab = recording_from(615, 400)
  take_tongue(tab)
  wait(300ms)
  expect multiple_shown(tab) == "None"
  tab.pointer_up()
  is_hushed = each(false, true)
  if is_hushed { tab.press("escape") }
  wait(1s)
  expect multiple_shown(tab) == "×8" and roll(tab) == if is_hushed { "" } else { "8" }
}

test "a drone makes no note, whether it's changed under a hand, pressed again or held" {
  set_time_limit(120s)
  tab = recording_from(730, 400)
  take_tongue(tab)
  wait(300ms)
  tab.press_in("A2", "enter")
  wait(300ms)
  expect multiple_shown(tab) == "×12"
  tab.pointer_up()
  for button in ["A2", "D3", "Hold the drone"] {
    wait(1s)
    tab.click(button)
  }

  expect finished_after(tab, 1s) == "10.1300&drone=D3"
}

test "a hand that's holding a note when Record is pressed is heard from then, and one that has let go isn't" {
  set_time_limit(120s)
  tab = open_tab("/")
  tab.set_frame_rate(10)
  take_tongue(tab)
  wait(300ms)
  tab.press_in("Record", "enter")
  wait(200ms)
  tab.pointer_up()
  expect finished_after(tab, 1s) == "8.900&drone=C3"
  tab.type("Tongue forward", "730")
  tab.click("Record")
  wait(1s)
  expect roll(tab) == ""
}
