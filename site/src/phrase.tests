// What the page sings in a struck-out note, and as the drone changes in a tune.
import random
import test_tabs { css, wait }
import ./helpers {
  heard, hertz_shown, is_flicking, is_sounding, multiple_shown, open_with_sound, playing, sliders,
  struck_out, whistle_shown,
}

with test_tabs

test "a note that's out of reach is struck out, and the one before it is held" {
  tab = open_with_sound("/?tune=9.400-4.400-10.400")
  expect struck_out(tab) == "4"
  tab.click("Hear it")
  wait(700ms)
  expect multiple_shown(tab) == "×9"
}

test "the voice stays off through a struck-out note that follows a breath" {
  tab = playing("/?tune=8.500-0.500-4.500-9.500")
  for time in [500ms, 500ms, 499ms] {
    wait(time)
    expect not is_sounding(tab)
  }

  wait(1ms)
  expect is_sounding(tab)
}

test "a struck-out first note is silent at each Play, and holds the last note when the tune repeats" {
  set_time_limit(120s)
  tab = open_with_sound("/?tune=4.1000-5.500&drone=C3")
  tab.set_frame_rate(10)
  for repeats in [false, true] {
    if repeats { tab.click("Repeat") }
    tab.click("Play")
    for (time, sound) in [(0ms, "silence"), (999ms, "silence"), (401ms, "×5")] {
      wait(time)
      expect heard(tab) == sound
    }

    wait(1s)
    expect heard(tab) == if repeats { "×5" } else { "silence" }
  }
}

test "with the drone held, a struck-out first note leaves the mouth as it was, and the last sounds on" {
  tab = playing("/?tune=4.2000-5.500&drone=C3", after: ["Hold the drone"])
  wait(1s)
  expect heard(tab) == "×8" and sliders(tab) == ["570", "1000", "400"]
  wait(1400ms)
  expect heard(tab) == "×5" and sliders(tab) == ["85", "1000", "400"]
  wait(1500ms)
  expect heard(tab) == "×5" and tab.is_visible("Play")
}

test "a drone that strikes out the current note brings back the one before, and the tune keeps its time" {
  set_time_limit(120s)
  tab = playing("/?tune=8.500-5.4000-8.500&drone=C3")
  wait(1s)
  tab.click("A2")
  wait(1s)
  expect struck_out(tab) == "5" and whistle_shown(tab) == "×8 = A5"
  expect is_sounding(tab) and hertz_shown(tab) == "880.00 Hz"
  tab.click("C3")
  wait(1s)
  expect struck_out(tab) == "" and whistle_shown(tab).starts_with("×5 = E5")
  expect is_sounding(tab) and hertz_shown(tab) == "654.05 Hz"
  wait(1999ms)
  expect tab.is_visible("Stop")
  wait(1ms)
  expect tab.is_visible("Play")
}

test "a drone that strikes out a held note goes back to an earlier one" {
  tab = playing("/?tune=8.500-5.500-4.3000&drone=C3")
  wait(1500ms)
  expect heard(tab) == "×5"
  tab.click("A2")
  wait(400ms)
  expect heard(tab) == "×8"
}

test "a drone that strikes out the note after a breath stops the voice, and the tune plays on" {
  tab = playing("/?tune=8.500-0.500-5.3000&drone=C3")
  wait(1500ms)
  expect heard(tab) == "×5"
  tab.click("A2")
  for time in [0ms, 2499ms] {
    wait(time)
    expect heard(tab) == "silence" and tab.is_visible("Stop")
  }

  wait(1ms)
  expect heard(tab) == "silence" and tab.is_visible("Play")
}

test "a drone that brings a struck-out first note into reach starts the voice, and going back stops it" {
  tab = playing("/?tune=5.3000-8.500&drone=A2")
  expect heard(tab) == "silence"
  wait(1s)
  expect heard(tab) == "silence"
  tab.click("C3")
  expect is_sounding(tab) and not is_flicking(tab) and sliders(tab) == ["425", "1000", "400"]
  wait(600ms)
  expect heard(tab) == "×5" and sliders(tab) == ["85", "1000", "400"]
  tab.click("A2")
  expect heard(tab) == "silence"
  wait(1800ms)
  expect heard(tab) == "×8" and sliders(tab) == ["425", "1000", "400"]
}

test "a tune that's chosen in place of one that's playing holds none of its notes" {
  tab = playing("/?tune=4.1000-5.500&drone=C3", after: ["A2", "Taps"])
  wait(300ms)
  expect heard(tab) == "×6"
  tab.click(each("Sent to you", "Hear it"))
  expect heard(tab) == "silence" and tab.is_visible("Stop")
}

test "choosing the tune that's playing brings back its drone and its struck-out note, and it plays on" {
  tab = playing("/?tune=8.500-5.4000&drone=C3", after: ["A2"])
  wait(1s)
  expect heard(tab) == "×8"
  tab.click(each("Sent to you", "Hear it"))
  wait(400ms)
  expect heard(tab) == "×5" and tab.texts(css(".current")) == ["5"]
}

// Each drone, with the lowest and highest overtones that are in reach over it.
const reaches: List<(Text, Int, Int)> = [("A2", 6, 17), ("B2", 5, 19), ("C3", 5, 19), ("D3", 4, 18)]

// A plain model, which looks back over all that has come since Play. A breath is 0.
fn due_after(played: [Int], lowest: Int, highest: Int) -> Text {
  for overtone in played.reversed() {
    if overtone == 0 { break }
    if lowest <= overtone <= highest { return "×{overtone}" }
  }

  "silence"
}

test "a tune sings its latest note that's in reach, back to Play or a breath, whenever the drone changes" {
  set_time_limit(180s)
  var chance = random.new(each(1..=4)), reach = copy reaches[2], played = List<Int>()
  var overtones = [0, 4, 4, 5, 8, 18, 19, 19]
  chance.shuffle(edit overtones)
  link = "/?tune={overtones.map(it => "{it}.1000").join("-")}"
  tab = playing(link, after: ["Sing overtone 12", "Repeat"], frame_rate: 5)

  // The drone changes in the middle of each note, and sometimes in its glide too.
  for step in 0..2 * overtones.size {
    played.push(overtones[step % overtones.size])
    for changes_drone in [chance.below(3) == 0, true] {
      if changes_drone {
        reach = reaches[chance.below(reaches.size)]
        tab.click(reach.0)
      }

      due = due_after(played, reach.1, reach.2)
      expect is_sounding(tab) == (due != "silence")
      wait(499ms)
      expect heard(tab) == due
      wait(1ms)
    }
  }
}
