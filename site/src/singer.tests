import random
import test_tabs { BrowserTab, css, open_tab, wait }
import ./helpers {
  drag_tongue, is_flicking, is_sounding, multiple_shown, sliders, take_tongue, whistle_shown,
}

with test_tabs

test "the page is silent until the drone is held, and again once that's let go" {
  tab = open_tab("/")
  expect not is_sounding(tab)
  tab.click("Hold the drone")
  wait(10s)
  expect is_sounding(tab) and tab.count(css(".alert")) == 0
  tab.click("Hold the drone")
  expect not is_sounding(tab)
}

test "moving the mouth sounds the voice for a moment" {
  tab = open_tab("/")
  tab.type("Lips open", "300")
  wait(600ms)
  expect is_sounding(tab)
  wait(200ms)
  expect not is_sounding(tab)
}

test "hiding the tab ends the drone" {
  tab = open_tab("/")
  tab.click("Hold the drone")
  tab.hide()
  tab.show()
  expect not is_sounding(tab)
}

test "the drone's note can be chosen, and the whistle keeps its multiple" {
  tab = open_tab("/")
  tab.click("A2")
  expect tab.texts(css("#drone dd")) == ["A2", "110.00 Hz"]
  wait(300ms)
  expect whistle_shown(tab) == "×8 = A5"
}

test "the whistle keeps its multiple when two drones are chosen in quick succession" {
  tab = open_tab("/")
  tab.click("A2")
  wait(50ms)
  tab.click("D3")
  wait(300ms)
  expect multiple_shown(tab) == "×8"
}

type FoundBy = slider | dragging | golden_number | key

test "however a whistle was found, any run of drones keeps it, and the first gives its mouth back" {
  set_time_limit(120s)
  tab = open_tab("/")
  tab.set_frame_rate(20)
  (multiple, mouth) = match each(FoundBy.all) {
    :slider => {
      tab.type("Lips open", "1000")
      ("×13", "570 1000 1000")
    }
    :dragging => {
      take_tongue(tab)
      drag_tongue(tab, 625)
      tab.pointer_up()
      ("×9", "655 1000 400")
    }
    :golden_number => {
      tab.click("Sing overtone 10")
      ("×10", "730 1000 400")
    }
    :key => {
      tab.press("f")
      ("×9", "655 1000 400")
    }
  }

  var chance = random.new(1)
  for _ in 0..5 {
    for _ in 0..3 {
      tab.click(["A2", "B2", "D3"][chance.below(3)])
      wait(Duration.from_ms(chance.below(120)))
    }

    wait(400ms)
    expect multiple_shown(tab) == multiple
  }

  tab.click("C3")
  wait(400ms)
  expect sliders(tab).join(" ") == mouth
}

type Cause = key | golden_number | new_drone | settling

test "a press glides for 80 ms, and a change of drone or a settling tongue takes its time" {
  tab = open_tab("/")
  tab.set_frame_rate(1000)

  // They go from 570 to 840, from 570 to 425, and from 0 to 75.
  (half_of_glide, halfway) = match each(Cause.all) {
    :key => {
      tab.press("j")
      (40ms, "705")
    }
    :golden_number => {
      tab.click("Sing overtone 12")
      (40ms, "705")
    }
    :new_drone => {
      tab.click("A2")
      (55ms, "495")
    }
    :settling => {
      tab.click("A2")
      tab.type("Tongue forward", "0")
      take_tongue(tab)
      tab.pointer_up()
      (48ms, "40")
    }
  }

  wait(half_of_glide)
  expect tab.value("Tongue forward") == halfway
}

// ×19 is out of reach over D3, where its mouth whistles ×17.
fn left_on_seventeenth() -> BrowserTab {
  tab = open_tab("/")
  tab.set_frame_rate(10)
  tab.click("Sing overtone 19")
  wait(1s)
  tab.click("D3")
  wait(400ms)
  expect sliders(tab) == ["1000", "950", "515"] and multiple_shown(tab) == "×17"
  tab
}

test "an overtone that a drone brought out is kept over the next drone, once it has been pressed" {
  tab = left_on_seventeenth()
  tab.click("Sing overtone 17")
  expect is_flicking(tab)
  wait(400ms)
  tab.click("A2")
  wait(400ms)
  expect sliders(tab) == ["840", "1000", "530"] and multiple_shown(tab) == "×17"
}

test "until that overtone is pressed, the mouth stays for the one that went out of reach" {
  tab = left_on_seventeenth()
  wait(400ms)
  tab.click("A2")
  wait(400ms)
  expect sliders(tab) == ["1000", "950", "515"] and whistle_shown(tab) == "None yet"
  tab.click("C3")
  wait(400ms)
  expect multiple_shown(tab) == "×19"
}
