import random
import test_tabs { css, open_tab, wait }
import ./helpers {
  copied_link, is_flicking, is_sounding, multiple_shown, pull, sliders, whistle_shown,
}

with test_tabs

test "the page is silent until the drone is held, and again once that's let go" {
  tab = open_tab("/")
  expect not is_sounding(tab)
  tab.click("Hold the drone")
  wait(10s)
  expect is_sounding(tab) and tab.count(css(".alert")) == 0
  tab.click("Hold the drone")
  expect not is_sounding(tab)
}

test "moving the mouth sounds the voice for a moment" {
  tab = open_tab("/")
  tab.type("Lips open", "300")
  wait(600ms)
  expect is_sounding(tab)
  wait(200ms)
  expect not is_sounding(tab)
}

test "hiding the tab ends the drone" {
  tab = open_tab("/")
  tab.click("Hold the drone")
  tab.hide()
  tab.show()
  expect not is_sounding(tab)
}

test "the drone's note can be chosen, and the whistle keeps its multiple" {
  tab = open_tab("/")
  tab.click("A2")
  expect tab.texts(css("#drone dd")) == ["A2", "110.00 Hz"]
  wait(300ms)
  expect whistle_shown(tab) == "×8 = A5"
}

test "the whistle keeps its multiple when two drones are chosen in quick succession" {
  tab = open_tab("/")
  tab.click("A2")
  wait(50ms)
  tab.click("D3")
  wait(300ms)
  expect multiple_shown(tab) == "×8"
}

test "however a whistle was found, any run of drones keeps it, and the first gives its mouth back" {
  set_time_limit(120s)
  tab = open_tab("/")
  tab.set_frame_rate(20)
  (multiple, mouth) = match each(0..4) {
    0 => {
      tab.type("Lips open", "1000")
      ("×13", "570 1000 1000")
    }
    1 => {
      pull(tab, (84.0, 22.0), (86.2, 15.0))
      tab.pointer_up()
      ("×9", "655 1000 400")
    }
    2 => {
      tab.click("Sing overtone 10")
      ("×10", "730 1000 400")
    }
    else => {
      tab.press("f")
      ("×9", "655 1000 400")
    }
  }

  var chance = random.new(1)
  for _ in 0..5 {
    for _ in 0..3 {
      tab.click(["A2", "B2", "D3"][chance.below(3)])
      wait(Duration.from_ms(chance.below(120)))
    }

    wait(400ms)
    expect multiple_shown(tab) == multiple
  }

  tab.click("C3")
  wait(400ms)
  expect sliders(tab).join(" ") == mouth
}

test "a press glides for 80 ms, and a change of drone or a settling tongue takes its time" {
  tab = open_tab("/")
  tab.set_frame_rate(1000)

  // They go from 570 to 840, from 570 to 425, and from 0 to 75.
  (half_of_glide, halfway) = match each(0..4) {
    0 => {
      tab.press("j")
      (40ms, "705")
    }
    1 => {
      tab.click("Sing overtone 12")
      (40ms, "705")
    }
    2 => {
      tab.click("A2")
      (55ms, "495")
    }
    else => {
      tab.click("A2")
      tab.type("Tongue forward", "0")
      pull(tab, (84.0, 22.0), (84.0, 22.0))
      tab.pointer_up()
      (48ms, "40")
    }
  }

  wait(half_of_glide)
  expect tab.value("Tongue forward") == halfway
}

test "a key flicks when it repeats a slider's note, and both are recorded" {
  tab = open_tab("/")
  tab.set_frame_rate(10)
  tab.click("Record")
  tab.press_in("Tongue forward", "left")
  wait(400ms)
  expect sliders(tab) == ["565", "1000", "400"] and multiple_shown(tab) == "×8"
  tab.key_down("d")
  expect is_flicking(tab)
  wait(300ms)
  tab.key_up("d")
  wait(1s)
  tab.click("Finish")
  expect copied_link(tab) == "/?tune=8.400-8.1000&drone=C3"
}

test "a key flicks after the lip and over a held drone, but not with the voice off" {
  tab = open_tab("/")
  way = each(0..3)
  if way == 0 {
    pull(tab, (132.0, 34.0), (132.0, 34.0))
    wait(300ms)
    tab.pointer_up()
  } else if way == 1 {
    tab.click("Hold the drone")
  }

  expect multiple_shown(tab) == "×8"
  tab.press("d")
  expect is_flicking(tab) == (way < 2)
}
