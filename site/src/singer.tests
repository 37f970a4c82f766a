import random
import test_tabs { BrowserTab, becomes_true, css, open_tab, wait }
import ./helpers {
  copied_link, drag_tongue, is_flicking, is_sounding, load_sound, multiple_shown, sliders, take_lip,
  take_tongue, whistle_shown,
}

with test_tabs

test "the page is silent until the drone is held, and again once that's let go" {
  tab = open_tab("/")
  expect not is_sounding(tab)
  tab.click("Hold the drone")
  wait(10s)
  expect is_sounding(tab) and tab.count(css(".alert")) == 0
  tab.click("Hold the drone")
  expect not is_sounding(tab)
}

test "moving the mouth sounds the voice for a moment" {
  tab = open_tab("/")
  tab.type("Lips open", "300")
  wait(600ms)
  expect is_sounding(tab)
  wait(200ms)
  expect not is_sounding(tab)
}

test "hiding the tab ends the drone" {
  tab = open_tab("/")
  tab.click("Hold the drone")
  tab.hide()
  tab.show()
  expect not is_sounding(tab)
}

test "the drone's note can be chosen, and the whistle keeps its multiple" {
  tab = open_tab("/")
  tab.click("A2")
  expect tab.texts(css("#drone dd")) == ["A2", "110.00 Hz"]
  wait(300ms)
  expect whistle_shown(tab) == "×8 = A5"
}

test "the whistle keeps its multiple when two drones are chosen in quick succession" {
  tab = open_tab("/")
  tab.click("A2")
  wait(50ms)
  tab.click("D3")
  wait(300ms)
  expect multiple_shown(tab) == "×8"
}

type FoundBy = slider | dragging | golden_number | key

test "however a whistle was found, any run of drones keeps it, and the first gives its mouth back" {
  set_time_limit(120s)
  tab = open_tab("/")
  tab.set_frame_rate(20)
  (multiple, mouth) = match each(FoundBy.all) {
    :slider => {
      tab.type("Lips open", "1000")
      ("×13", "570 1000 1000")
    }
    :dragging => {
      take_tongue(tab)
      drag_tongue(tab, 625)
      tab.pointer_up()
      ("×9", "655 1000 400")
    }
    :golden_number => {
      tab.click("Sing overtone 10")
      ("×10", "730 1000 400")
    }
    :key => {
      tab.press("f")
      ("×9", "655 1000 400")
    }
  }

  var chance = random.new(1)
  for _ in 0..5 {
    for _ in 0..3 {
      tab.click(["A2", "B2", "D3"][chance.below(3)])
      wait(Duration.from_ms(chance.below(120)))
    }

    wait(400ms)
    expect multiple_shown(tab) == multiple
  }

  tab.click("C3")
  wait(400ms)
  expect sliders(tab).join(" ") == mouth
}

type Cause = key | golden_number | new_drone | settling

test "a press glides for 80 ms, and a change of drone or a settling tongue takes its time" {
  tab = open_tab("/")
  tab.set_frame_rate(1000)

  // They go from 570 to 840, from 570 to 425, and from 0 to 75.
  (half_of_glide, halfway) = match each(Cause.all) {
    :key => {
      tab.press("j")
      (40ms, "705")
    }
    :golden_number => {
      tab.click("Sing overtone 12")
      (40ms, "705")
    }
    :new_drone => {
      tab.click("A2")
      (55ms, "495")
    }
    :settling => {
      tab.click("A2")
      tab.type("Tongue forward", "0")
      take_tongue(tab)
      tab.pointer_up()
      (48ms, "40")
    }
  }

  wait(half_of_glide)
  expect tab.value("Tongue forward") == halfway
}

test "a key flicks when it repeats a slider's note, and both are recorded" {
  tab = open_tab("/")
  tab.set_frame_rate(10)
  tab.click("Record")
  tab.press_in("Tongue forward", "left")
  wait(400ms)
  expect sliders(tab) == ["565", "1000", "400"] and multiple_shown(tab) == "×8"
  tab.key_down("d")
  expect is_flicking(tab)
  wait(300ms)
  tab.key_up("d")
  wait(1s)
  tab.click("Finish")
  expect copied_link(tab) == "/?tune=8.400-8.1000&drone=C3"
}

type Prelude = lip | held_drone | silence

test "a key flicks after the lip and over a held drone, but not with the voice off" {
  tab = open_tab("/")
  prelude = each(Prelude.all)
  match prelude {
    :lip => {
      take_lip(tab)
      wait(300ms)
      tab.pointer_up()
    }
    :held_drone => tab.click("Hold the drone")
    :silence => {}
  }

  expect multiple_shown(tab) == "×8"
  tab.press("d")
  expect is_flicking(tab) == (prelude != :silence)
}

// What the voice may be doing when a note begins, and whether that note is then a repeat.
table Before            | overtone: Int | is_repeat: Bool {
  key                   | 8             | true
  golden_number         | 8             | true
  tune                  | 8             | true
  slider                | 8             | true
  held_tongue           | 8             | true
  held_drone            | 8             | true
  new_drone             | 8             | true
  stranded_by_drone     | 6             | true
  gliding_to_it         | 8             | true
  settling_on_it        | 8             | true
  about_to_leave_it     | 8             | true
  gliding_from_it       | 8             | false
  brushing_it           | 8             | false
  brushing_it_for_drone | 10            | false
  other_note            | 8             | false
  slid_away             | 8             | false
  faded                 | 8             | false
  hushed                | 8             | false
}

fn arrive_by_key(tab: BrowserTab, letter: Str) {
  tab.press(letter)
  wait(100ms)
}

fn bring_about(tab: BrowserTab, before: Before) {
  match before {
    :key => arrive_by_key(tab, "d")
    :golden_number => tab.click("Sing overtone 8")
    :tune => for button in ["Play", "Stop"] { tab.click(button) }
    :slider => tab.type("Lips open", "410")
    :held_tongue => take_tongue(tab)
    :held_drone => tab.click("Hold the drone")
    :new_drone => tab.click("A2")
    :stranded_by_drone => {
      tab.click("Sing overtone 5")
      wait(100ms)
      tab.click("A2")
      expect multiple_shown(tab) == "×6"
    }
    :gliding_to_it => {
      arrive_by_key(tab, "a")
      tab.press("d")
    }
    :settling_on_it => {
      tab.type("Tongue forward", "615")
      take_tongue(tab)
      tab.pointer_up()
      expect multiple_shown(tab) == "None"
    }
    :about_to_leave_it | :gliding_from_it => {
      arrive_by_key(tab, "d")
      tab.press("j")
      if before == :gliding_from_it { wait(50ms) }
      expect (multiple_shown(tab) == "×8") == before.is_repeat
    }
    :brushing_it => {
      arrive_by_key(tab, "s")
      tab.set_frame_rate(200)
      tab.press("f")
      expect becomes_true(70ms, () => multiple_shown(tab) == "×8")
    }
    :brushing_it_for_drone => {
      tab.type("Tongue forward", "590")
      tab.click("A2")
      expect multiple_shown(tab) == "×10"
    }
    :other_note => arrive_by_key(tab, "f")
    :slid_away => {
      arrive_by_key(tab, "d")
      tab.type("Tongue forward", "615")
    }
    :faded => {
      tab.press("d")
      wait(700ms)
    }
    :hushed => for key in ["d", "escape"] { tab.press(key) }
  }
}

test "any note flicks just when the voice is on its overtone or gliding to it, however that came about" {
  set_time_limit(120s)
  before = each(Before.all)
  tab = open_tab("/?tune={before.overtone}.500")
  letter = ["A", "S", "D", "F", "G"][before.overtone - 6]
  for button in [
    "Play {letter}, overtone {before.overtone}",
    "Sing overtone {before.overtone}",
    "Play",
  ] {
    load_sound(tab)
    tab.set_frame_rate(20)
    bring_about(tab, before)
    tab.press_in(button, "enter")
    expect is_flicking(tab) == before.is_repeat
    if before == :held_tongue { tab.pointer_up() }
    tab.reload()
  }
}

test "Hear it starts the voice without a flick, even when it brings back the tune's drone" {
  tab = open_tab("/?tune=8.500&drone=C3")
  tab.set_frame_rate(10)
  tab.click("A2")
  wait(1s)
  tab.click("Hear it")
  expect is_sounding(tab) and not is_flicking(tab)
}

// ×19 is out of reach over D3, where its mouth whistles ×17.
fn left_on_seventeenth() -> BrowserTab {
  tab = open_tab("/")
  tab.set_frame_rate(10)
  tab.click("Sing overtone 19")
  wait(1s)
  tab.click("D3")
  wait(400ms)
  expect sliders(tab) == ["1000", "950", "515"] and multiple_shown(tab) == "×17"
  tab
}

test "an overtone that a drone brought out is kept over the next drone, once it has been pressed" {
  tab = left_on_seventeenth()
  tab.click("Sing overtone 17")
  expect is_flicking(tab)
  wait(400ms)
  tab.click("A2")
  wait(400ms)
  expect sliders(tab) == ["840", "1000", "530"] and multiple_shown(tab) == "×17"
}

test "until that overtone is pressed, the mouth stays for the one that went out of reach" {
  tab = left_on_seventeenth()
  wait(400ms)
  tab.click("A2")
  wait(400ms)
  expect sliders(tab) == ["1000", "950", "515"] and whistle_shown(tab) == "None yet"
  tab.click("C3")
  wait(400ms)
  expect multiple_shown(tab) == "×19"
}
