import random
import test_tabs { BrowserTab, css, open_tab, wait }
import ./helpers {
  copied_link, drone_shown, golden_numbers, heard, hertz_shown, is_flicking, is_sounding,
  load_sound, multiple_shown, open_with_sound, playing, roll, sliders, struck_out, whistle_shown,
}

with test_tabs

// Taps is 104 beats of 170 ms.
const taps_length = 17680ms

fn playing_taps() -> BrowserTab { playing("/", after: ["Taps"], frame_rate: 20) }

test "a tune moves the mouth, the keys and the roll in time, and then ends" {
  set_time_limit(120s)
  tab = playing_taps()
  expect roll(tab).starts_with("6 6 8 6 8 10 ")
  wait(400ms)
  expect multiple_shown(tab) == "×6" and tab.texts(css(".down b")) == ["A"]
  wait(3100ms)
  expect multiple_shown(tab) == "×10" and tab.texts(css(".current:nth-child(6)")) == ["10"]
  wait(taps_length - 3600ms)
  expect tab.is_visible("Stop")
  wait(1s)
  expect tab.is_visible("Play") and not is_sounding(tab)
}

// The tongue has the farthest to go over A2.
test "at 30 frames a second, every note of a song is named before the next begins" {
  set_time_limit(180s)
  song = each(Song.all)
  tab = playing("/", after: ["A2", song.title], frame_rate: 30)
  for i, note in song.tune().notes {
    wait(Duration.from_ms(note.milliseconds - 1))
    expect tab.count(css(".current:nth-child({i + 1})")) == 1
    expect multiple_shown(tab) == "×{note.voicing?.overtone else panic("a song has no breaths")}"
    wait(1ms)
  }
}

test "Repeat starts the tune again" {
  set_time_limit(120s)
  tab = playing_taps()
  tab.click("Repeat")
  wait(taps_length + 400ms)
  expect tab.count(css(".current:first-child")) == 1
}

type Ending = key | slider | escape | stop

test "a key, a slider, Escape and Stop each end a tune" {
  tab = playing_taps()
  match each(Ending.all) {
    :key => tab.press("g")
    :slider => tab.type("Lips open", "0")
    :escape => tab.press("escape")
    :stop => tab.click("Stop")
  }

  wait(1s)
  expect tab.is_visible("Play") and not is_sounding(tab)
}

test "choosing another tune while one plays starts that from its top" {
  tab = playing_taps()
  wait(1s)
  tab.click("Ode to Joy")
  wait(300ms)
  expect multiple_shown(tab) == "×10" and tab.count(css(".current:first-child")) == 1
}

test "the roll draws longer notes wider, and higher ones higher" {
  bars = playing_taps().bounding_boxes(css(".roll span"))
  expect (bars[2].width + 1.0).is_near(10.0 * (bars[1].width + 1.0), 1.0)
  expect bars[5].y < bars[2].y < bars[0].y
}

test "a copied link plays the same tune for someone else" {
  tab = playing_taps()
  friend = open_with_sound(copied_link(tab), browser: "friend")
  expect roll(friend) == roll(tab)
  friend.click("Ode to Joy")
  friend.click("Hear it")
  wait(400ms)
  expect multiple_shown(friend) == "×6"
}

test "a damaged link says so, and the songs are still there" {
  tab = open_tab("/?tune=8.400-99")
  expect tab.is_visible("The tune in this link is damaged, and can't be played.")
  expect tab.count(css(".roll li")) == 33
}

test "a note that's out of reach is struck out, and the one before it is held" {
  tab = open_with_sound("/?tune=9.400-4.400-10.400")
  expect struck_out(tab) == "4"
  tab.click("Hear it")
  wait(700ms)
  expect multiple_shown(tab) == "×9"
}

test "a link plays a high overtone that its sender found by hand" {
  tab = open_tab("/")
  tab.type("Tongue forward", "1000")
  tab.type("Lips open", "470")
  for button in ["Save to K", "Record", "Play K, overtone 18", "Finish"] { tab.click(button) }

  friend = open_with_sound(copied_link(tab), browser: "friend")
  friend.click("Hear it")
  wait(400ms)
  expect multiple_shown(friend) == "×18"
}

test "each note of a quick passage is named in its own time, and the tempo is kept" {
  drone = each("C3", "A2", "B2", "D3")
  tab = playing("/?tune=6.500-12.120-6.120-12.120-12.120-8.500", after: [drone], frame_rate: 30)
  for (overtone, length) in [(6, 500), (12, 120), (6, 120), (12, 120), (12, 120), (8, 500)] {
    wait(Duration.from_ms(length - 1))
    expect multiple_shown(tab) == "×{overtone}" and tab.is_visible("Stop")
    wait(1ms)
  }

  expect tab.is_visible("Play")
}

test "any note in reach that lasts 100 ms is named before the next, at 30 frames a second or more" {
  set_time_limit(120s)
  (drone, frame_rate) = each(("A2", 30), ("B2", 31), ("C3", 60), ("D3", 30))
  tab = open_tab("/")
  tab.click(drone)
  golden = golden_numbers(tab)

  // The widest leaps and their repeats come first, and then notes that are drawn at random.
  (low, high) = (golden[0], golden[golden.size - 1])
  var chance = random.new(frame_rate), notes = [high, high, low, low, high].map(it => (it, 100))
  for _ in 0..25 {
    notes.push((golden[chance.below(golden.size)], 100 + chance.below(25)))
  }

  tab.visit("/?tune={notes.map(((overtone, length)) => "{overtone}.{length}").join("-")}")
  load_sound(tab)
  tab.set_frame_rate(frame_rate)
  tab.click(drone)
  tab.click("Play")
  for (overtone, length) in notes {
    wait(Duration.from_ms(length - 1))
    expect multiple_shown(tab) == "×{overtone}"
    wait(1ms)
  }
}

test "a note's glide takes half of a short note, and its usual time in a long one" {
  set_time_limit(120s)
  (length, half_of_glide) = each((120, 30ms), (500, 93ms))
  tab = open_with_sound("/?tune=6.500-12.{length}")
  tab.click("Hear it")
  wait(450ms)
  tab.set_frame_rate(1000)
  wait(50ms + half_of_glide)
  expect sliders(tab) == ["575", "1000", "400"]
  wait(half_of_glide)
  expect sliders(tab) == ["840", "1000", "400"]
}

test "pressing the drone that's already chosen doesn't slow a quick note" {
  tab = open_with_sound("/?tune=6.500-12.100-6.500")
  tab.click("Hear it")
  wait(510ms)
  tab.click("C3")
  wait(89ms)
  expect multiple_shown(tab) == "×12"
}

test "a link opens silently over its drone, which Hear it brings back and a song leaves alone" {
  tab = open_with_sound("/?tune=4.500-5.500&drone=D3")
  expect drone_shown(tab) == "D3" and struck_out(tab) == ""
  expect multiple_shown(tab) == "×8" and not is_sounding(tab)
  tab.click("B2")
  expect drone_shown(tab) == "B2"
  tab.click("Hear it")
  wait(400ms)
  expect drone_shown(tab) == "D3" and multiple_shown(tab) == "×4"
  tab.click("Taps")
  expect drone_shown(tab) == "D3" and copied_link(tab).ends_with("-8.2040&drone=D3")
}

test "a link with an unknown drone is damaged, and a drone without a tune is ignored" {
  (query, is_damaged) = each(
    ("tune=8.500&drone=E3", true),
    ("tune=8.500&drone=", true),
    ("tune=8.500&drone", true),
    ("tune=8&drone=D3", true),
    ("drone=D3", false),
    ("drone=E3", false),
  )
  tab = open_tab("/?{query}")
  expect tab.is_visible("The tune in this link is damaged, and can't be played.") == is_damaged
  expect drone_shown(tab) == "C3" and not tab.is_visible("Hear it")
}

test "an old link has no drone, and leaves the chosen one alone" {
  tab = open_tab("/?tune=4.500-5.500")
  expect drone_shown(tab) == "C3" and struck_out(tab) == "4"
  for button in ["A2", "Hear it", "Sent to you"] { tab.click(button) }
  expect drone_shown(tab) == "A2"
}

const with_breath = "/?tune=8.500-0.1000-8.500&drone=D3"

test "in a breath the voice stops, the mouth stays and the tune plays on, to a note with no flick" {
  tab = playing(with_breath)
  expect roll(tab) == "8 breath 8" and struck_out(tab) == ""
  wait(499ms)
  expect is_sounding(tab)
  mouth = sliders(tab)
  for time in [1ms, 999ms] {
    wait(time)
    expect not is_sounding(tab) and sliders(tab) == mouth and tab.is_visible("Stop")
    expect tab.texts(css(".current")) == ["breath"] and drone_shown(tab) == "D3"
    expect tab.count(css(".down")) == 0
  }

  wait(1ms)
  expect is_sounding(tab) and sliders(tab) == mouth
  wait(499ms)
  expect tab.is_visible("Stop")
  wait(1ms)
  expect tab.is_visible("Play")
}

test "Stop, Record, Hear it and another drone make no sound in a breath" {
  set_time_limit(120s)
  tab = playing(with_breath)
  wait(1s)
  (button, plays_on) = each(("Stop", false), ("Record", false), ("Hear it", true), ("C3", true))
  tab.click(button)
  expect not is_sounding(tab) and tab.is_visible("Stop") == plays_on
  wait(500ms)
  expect is_sounding(tab) == plays_on
}

type Takeover = key | golden_number | slider

test "a key, a golden number or a slider takes over in a breath, and sounds" {
  tab = playing(with_breath)
  wait(1s)
  match each(Takeover.all) {
    :key => tab.press("g")
    :golden_number => tab.click("Sing overtone 10")
    :slider => tab.type("Lips open", "500")
  }

  expect is_sounding(tab) and tab.is_visible("Play")
}

test "the voice stays off through a struck-out note that follows a breath" {
  tab = playing("/?tune=8.500-0.500-4.500-9.500")
  for time in [500ms, 500ms, 499ms] {
    wait(time)
    expect not is_sounding(tab)
  }

  wait(1ms)
  expect is_sounding(tab)
}

test "a tune may open and close with a breath, which leaves no voice to linger" {
  tab = open_with_sound("/?tune=0.500-8.500-0.500&drone=C3")
  tab.set_frame_rate(10)
  tab.click("A2")
  tab.click("Hear it")
  for (time, sounds) in [
    (0ms, false),
    (499ms, false),
    (1ms, true),
    (500ms, false),
    (500ms, false),
  ] {
    wait(time)
    expect is_sounding(tab) == sounds
  }

  expect tab.is_visible("Play")
}

test "a quick note is named after a breath too" {
  tab = playing("/?tune=5.100-0.30-19.100-0.30-19.100-0.500-5.100", frame_rate: 30)
  for (breath, overtone) in [(0ms, 5), (30ms, 19), (30ms, 19), (500ms, 5)] {
    wait(breath + 99ms)
    expect multiple_shown(tab) == "×{overtone}" and is_sounding(tab)
    wait(1ms)
  }
}

test "a drone that strikes out the current note brings back the one before, and the tune keeps its time" {
  set_time_limit(120s)
  tab = playing("/?tune=8.500-5.4000-8.500&drone=C3")
  wait(1s)
  tab.click("A2")
  wait(1s)
  expect struck_out(tab) == "5" and whistle_shown(tab) == "×8 = A5"
  expect is_sounding(tab) and hertz_shown(tab) == "880.00 Hz"
  tab.click("C3")
  wait(1s)
  expect struck_out(tab) == "" and whistle_shown(tab).starts_with("×5 = E5")
  expect is_sounding(tab) and hertz_shown(tab) == "654.05 Hz"
  wait(1999ms)
  expect tab.is_visible("Stop")
  wait(1ms)
  expect tab.is_visible("Play")
}

test "a drone that strikes out a held note goes back to an earlier one" {
  tab = playing("/?tune=8.500-5.500-4.3000&drone=C3")
  wait(1500ms)
  expect heard(tab) == "×5"
  tab.click("A2")
  wait(400ms)
  expect heard(tab) == "×8"
}

test "a struck-out first note is silent at each Play, and holds the last note when the tune repeats" {
  set_time_limit(120s)
  tab = open_with_sound("/?tune=4.1000-5.500&drone=C3")
  tab.set_frame_rate(10)
  for repeats in [false, true] {
    if repeats { tab.click("Repeat") }
    tab.click("Play")
    for (time, sound) in [(0ms, "silence"), (999ms, "silence"), (401ms, "×5")] {
      wait(time)
      expect heard(tab) == sound
    }

    wait(1s)
    expect heard(tab) == if repeats { "×5" } else { "silence" }
  }
}

test "a drone that strikes out the note after a breath stops the voice, and the tune plays on" {
  tab = playing("/?tune=8.500-0.500-5.3000&drone=C3")
  wait(1500ms)
  expect heard(tab) == "×5"
  tab.click("A2")
  for time in [0ms, 2499ms] {
    wait(time)
    expect heard(tab) == "silence" and tab.is_visible("Stop")
  }

  wait(1ms)
  expect heard(tab) == "silence" and tab.is_visible("Play")
}

// Each drone, with the lowest and highest overtones that are in reach over it.
const reaches: List<(Text, Int, Int)> = [("A2", 6, 17), ("B2", 5, 19), ("C3", 5, 19), ("D3", 4, 18)]

// A plain model, which looks back over all that has come since Play. A breath is 0.
fn due_after(played: [Int], lowest: Int, highest: Int) -> Text {
  for overtone in played.reversed() {
    if overtone == 0 { break }
    if lowest <= overtone <= highest { return "×{overtone}" }
  }

  "silence"
}

test "a tune sings its latest note that's in reach, back to Play or a breath, whenever the drone changes" {
  set_time_limit(180s)
  var chance = random.new(each(1..=4)), reach = copy reaches[2], played = List<Int>()
  var overtones = [0, 4, 4, 5, 8, 18, 19, 19]
  chance.shuffle(edit overtones)
  link = "/?tune={overtones.map(it => "{it}.1000").join("-")}"
  tab = playing(link, after: ["Sing overtone 12", "Repeat"], frame_rate: 5)

  // The drone changes in the middle of each note, and sometimes in its glide too.
  for step in 0..2 * overtones.size {
    played.push(overtones[step % overtones.size])
    for changes_drone in [chance.below(3) == 0, true] {
      if changes_drone {
        reach = reaches[chance.below(reaches.size)]
        tab.click(reach.0)
      }

      due = due_after(played, reach.1, reach.2)
      expect is_sounding(tab) == (due != "silence")
      wait(499ms)
      expect heard(tab) == due
      wait(1ms)
    }
  }
}

test "a tune that's chosen in place of one that's playing holds none of its notes" {
  tab = playing("/?tune=4.1000-5.500&drone=C3", after: ["A2", "Taps"])
  wait(300ms)
  expect heard(tab) == "×6"
  tab.click(each("Sent to you", "Hear it"))
  expect heard(tab) == "silence" and tab.is_visible("Stop")
}

test "a tune that has had to wait for the sound starts from its top, and keeps its time" {
  tab = open_tab("/?tune=6.500-12.500")
  tab.set_frame_rate(10)
  tab.click("Hear it")
  wait(29ms)
  expect tab.is_visible("Stop") and tab.count(css(".current")) == 0 and not is_sounding(tab)
  for (time, lit) in [(1ms, "6"), (499ms, "6"), (1ms, "12"), (499ms, "12"), (1ms, "")] {
    wait(time)
    expect tab.texts(css(".current")).join("") == lit and tab.texts(css(".sound-notice span")) == []
  }
}

test "Escape or leaving the tab cancels a tune that's waiting for the sound" {
  tab = open_tab("/")
  tab.click("Play")
  if each(true, false) {
    tab.press("escape")
  } else {
    tab.hide()
    tab.show()
  }

  wait(100ms)
  expect tab.is_visible("Play") and not is_sounding(tab) and sliders(tab) == ["570", "1000", "400"]
}

test "with the drone held, a struck-out first note leaves the mouth as it was, and the last sounds on" {
  tab = playing("/?tune=4.2000-5.500&drone=C3", after: ["Hold the drone"])
  wait(1s)
  expect heard(tab) == "×8" and sliders(tab) == ["570", "1000", "400"]
  wait(1400ms)
  expect heard(tab) == "×5" and sliders(tab) == ["85", "1000", "400"]
  wait(1500ms)
  expect heard(tab) == "×5" and tab.is_visible("Play")
}

test "a drone that brings a struck-out first note into reach starts the voice, and going back stops it" {
  tab = playing("/?tune=5.3000-8.500&drone=A2")
  expect heard(tab) == "silence"
  wait(1s)
  expect heard(tab) == "silence"
  tab.click("C3")
  expect is_sounding(tab) and not is_flicking(tab) and sliders(tab) == ["425", "1000", "400"]
  wait(600ms)
  expect heard(tab) == "×5" and sliders(tab) == ["85", "1000", "400"]
  tab.click("A2")
  expect heard(tab) == "silence"
  wait(1800ms)
  expect heard(tab) == "×8" and sliders(tab) == ["425", "1000", "400"]
}
