// The flick of the tongue that marks a repeated note.
import test_tabs { BrowserTab, becomes_true, open_tab, wait }
import ./helpers {
  copied_link, heard, is_flicking, is_sounding, load_sound, multiple_shown, open_with_sound,
  playing, sliders, stored_as, take_lip, take_tongue, with_yours,
}

with test_tabs

test "a note that's repeated on another key is heard as two" {
  tab = open_tab("/")
  tab.press("d")
  wait(300ms)
  tab.press("shift+k")
  tab.press("k")
  expect is_flicking(tab)
  wait(300ms)
  expect multiple_shown(tab) == "×8"
}

test "a press flicks just when it repeats the overtone, whatever played either note" {
  set_time_limit(120s)
  tab = open_tab("/")
  tab.set_frame_rate(10)
  tab.click("Save to K")
  buttons = [
    ("Play D, overtone 8", 8), ("Play K, overtone 8", 8), ("Sing overtone 8", 8),
    ("Play F, overtone 9", 9),
  ]
  for (first, overtone) in buttons {
    for (second, next) in buttons {
      tab.click(first)
      wait(300ms)
      tab.click(second)
      expect is_flicking(tab) == (next == overtone)
      if next != overtone { expect multiple_shown(tab) == "×{overtone}" }
      wait(300ms)
      expect multiple_shown(tab) == "×{next}"
    }
  }
}

test "a key flicks when it repeats a slider's note, and both are recorded" {
  tab = open_tab("/")
  tab.set_frame_rate(10)
  tab.click("Record")
  tab.press_in("Tongue forward", "left")
  wait(400ms)
  expect sliders(tab) == ["565", "1000", "400"] and multiple_shown(tab) == "×8"
  tab.key_down("d")
  expect is_flicking(tab)
  wait(300ms)
  tab.key_up("d")
  wait(1s)
  tab.click("Finish")
  expect copied_link(tab) == "/?tune=8.400-8.1000&drone=C3"
}

type Prelude = lip | held_drone | silence

test "a key flicks after the lip and over a held drone, but not with the voice off" {
  tab = open_tab("/")
  prelude = each(Prelude.all)
  match prelude {
    :lip => {
      take_lip(tab)
      wait(300ms)
      tab.pointer_up()
    }
    :held_drone => tab.click("Hold the drone")
    :silence => {}
  }

  expect multiple_shown(tab) == "×8"
  tab.press("d")
  expect is_flicking(tab) == (prelude != :silence)
}

test "Hear it starts the voice without a flick, even when it brings back the tune's drone" {
  tab = open_tab("/?tune=8.500&drone=C3")
  tab.set_frame_rate(10)
  tab.click("A2")
  wait(1s)
  tab.click("Hear it")
  expect is_sounding(tab) and not is_flicking(tab)
}

test "Hear it starts afresh after Stop, and so doesn't flick for the note that was last sung" {
  tab = playing("/?tune=8.500&drone=C3")
  for button in ["Stop", "A2"] { tab.click(button) }
  wait(1s)
  tab.click("Hear it")
  expect is_sounding(tab) and not is_flicking(tab)
}

// Over A2, the tune that's left would have gone back to its ×8.
test "a tune that's chosen along with its drone doesn't flick for a note of the one that it replaces" {
  tab = with_yours(stored_as("8.300-5.4000"))
  tab.visit("/?tune=8.500&drone=A2")
  load_sound(tab)
  tab.set_frame_rate(10)
  for button in ["Yours", "Play"] { tab.click(button) }
  wait(1s)
  expect heard(tab) == "×5"
  tab.click("Sent to you")
  expect is_sounding(tab) and not is_flicking(tab)
}

test "a song's repeated note is heard as two" {
  tab = playing("/", after: ["Taps"], frame_rate: 20)
  wait(500ms)
  expect multiple_shown(tab) == "×6"
  wait(10ms)
  expect is_flicking(tab)

  // The break outlasts the first frame of the tongue's way back.
  wait(10ms)
  expect multiple_shown(tab) == "None"
  wait(150ms)
  expect multiple_shown(tab) == "×6"
}

test "a quick repeat is still marked by a flick, and is back by half of its length" {
  tab = open_with_sound("/?tune=12.500-12.120")
  tab.click("Hear it")
  wait(450ms)
  tab.set_frame_rate(1000)
  wait(50ms)
  expect sliders(tab) == ["840", "650", "400"] and is_flicking(tab)
  wait(30ms)
  expect sliders(tab) == ["840", "825", "400"]
  wait(30ms)
  expect sliders(tab) == ["840", "1000", "400"]
}

test "with the drone held, the voice carries on through a breath, and a repeat has its flick" {
  tab = playing("/?tune=8.500-0.1000-8.500&drone=D3")
  tab.click("Hold the drone")
  for time in [500ms, 999ms] {
    wait(time)
    expect is_sounding(tab) and multiple_shown(tab) == "×8"
  }

  wait(1ms)
  expect is_sounding(tab) and is_flicking(tab)
}

test "a tune that ends as it begins flicks when it repeats, but not when it's played after a silence" {
  set_time_limit(120s)
  tab = playing("/?tune=8.500-9.500-8.500&drone=C3")
  expect not is_flicking(tab)
  wait(2500ms)
  expect not is_sounding(tab)
  for button in ["Repeat", "Play"] { tab.click(button) }
  for _ in 0..3 {
    expect not is_flicking(tab)
    wait(500ms)
  }

  expect is_flicking(tab)
}

// What the voice may be doing when a note begins, and whether that note is then a repeat.
table Before            | overtone: Int | is_repeat: Bool {
  key                   | 8             | true
  golden_number         | 8             | true
  tune                  | 8             | true
  slider                | 8             | true
  held_tongue           | 8             | true
  held_drone            | 8             | true
  new_drone             | 8             | true
  stranded_by_drone     | 6             | true
  gliding_to_it         | 8             | true
  settling_on_it        | 8             | true
  about_to_leave_it     | 8             | true
  gliding_from_it       | 8             | false
  brushing_it           | 8             | false
  brushing_it_for_drone | 10            | false
  other_note            | 8             | false
  slid_away             | 8             | false
  faded                 | 8             | false
  hushed                | 8             | false
}

fn arrive_by_key(tab: BrowserTab, letter: Str) {
  tab.press(letter)
  wait(100ms)
}

fn bring_about(tab: BrowserTab, before: Before) {
  match before {
    :key => arrive_by_key(tab, "d")
    :golden_number => tab.click("Sing overtone 8")
    :tune => for button in ["Play", "Stop"] { tab.click(button) }
    :slider => tab.type("Lips open", "410")
    :held_tongue => take_tongue(tab)
    :held_drone => tab.click("Hold the drone")
    :new_drone => tab.click("A2")
    :stranded_by_drone => {
      tab.click("Sing overtone 5")
      wait(100ms)
      tab.click("A2")
      expect multiple_shown(tab) == "×6"
    }
    :gliding_to_it => {
      arrive_by_key(tab, "a")
      tab.press("d")
    }
    :settling_on_it => {
      tab.type("Tongue forward", "615")
      take_tongue(tab)
      tab.pointer_up()
      expect multiple_shown(tab) == "None"
    }
    :about_to_leave_it | :gliding_from_it => {
      arrive_by_key(tab, "d")
      tab.press("j")
      if before == :gliding_from_it { wait(50ms) }
      expect (multiple_shown(tab) == "×8") == before.is_repeat
    }
    :brushing_it => {
      arrive_by_key(tab, "s")
      tab.set_frame_rate(200)
      tab.press("f")
      expect becomes_true(70ms, () => multiple_shown(tab) == "×8")
    }
    :brushing_it_for_drone => {
      tab.type("Tongue forward", "590")
      tab.click("A2")
      expect multiple_shown(tab) == "×10"
    }
    :other_note => arrive_by_key(tab, "f")
    :slid_away => {
      arrive_by_key(tab, "d")
      tab.type("Tongue forward", "615")
    }
    :faded => {
      tab.press("d")
      wait(700ms)
    }
    :hushed => for key in ["d", "escape"] { tab.press(key) }
  }
}

test "any note flicks just when the voice is on its overtone or gliding to it, however that came about" {
  set_time_limit(120s)
  before = each(Before.all)
  tab = open_tab("/?tune={before.overtone}.500")
  letter = ["A", "S", "D", "F", "G"][before.overtone - 6]
  for button in [
    "Play {letter}, overtone {before.overtone}",
    "Sing overtone {before.overtone}",
    "Play",
  ] {
    load_sound(tab)
    tab.set_frame_rate(20)
    bring_about(tab, before)
    tab.press_in(button, "enter")
    expect is_flicking(tab) == before.is_repeat
    if before == :held_tongue { tab.pointer_up() }
    tab.reload()
  }
}
