import random
import test_tabs { BrowserTab, css, open_tab, wait }
import ./helpers { drag_tongue, is_flicking, multiple_shown, sliders, take_tongue, whistle_shown }

with test_tabs

test "the drone's note can be chosen, and the whistle keeps its multiple" {
  tab = open_tab("/")
  tab.click("A2")
  expect tab.texts(css("#drone dd")) == ["A2", "110.00 Hz"]
  wait(300ms)
  expect whistle_shown(tab) == "×8 = A5"
}

test "the whistle keeps its multiple when two drones are chosen in quick succession" {
  tab = open_tab("/")
  tab.click("A2")
  wait(50ms)
  tab.click("D3")
  wait(300ms)
  expect multiple_shown(tab) == "×8"
}

type FoundBy = slider | dragging | golden_number | key

test "however a whistle was found, any run of drones keeps it, and the first gives its mouth back" {
  set_time_limit(120s)
  tab = open_tab("/")
  tab.set_frame_rate(20)
  (multiple, mouth) = match each(FoundBy.all) {
    :slider => {
      tab.type("Lips open", "1000")
      ("×13", "570 1000 1000")
    }
    :dragging => {
      take_tongue(tab)
      drag_tongue(tab, 625)
      tab.pointer_up()
      ("×9", "655 1000 400")
    }
    :golden_number => {
      tab.click("Sing overtone 10")
      ("×10", "730 1000 400")
    }
    :key => {
      tab.press("f")
      ("×9", "655 1000 400")
    }
  }

  var chance = random.new(1)
  for _ in 0..5 {
    for _ in 0..3 {
      tab.click(["A2", "B2", "D3"][chance.below(3)])
      wait(Duration.from_ms(chance.below(120)))
    }

    wait(400ms)
    expect multiple_shown(tab) == multiple
  }

  tab.click("C3")
  wait(400ms)
  expect sliders(tab).join(" ") == mouth
}

// ×19 is out of reach over D3, where its mouth whistles ×17.
fn left_on_seventeenth() -> BrowserTab {
  tab = open_tab("/")
  tab.set_frame_rate(10)
  tab.click("Sing overtone 19")
  wait(1s)
  tab.click("D3")
  wait(400ms)
  expect sliders(tab) == ["1000", "950", "515"] and multiple_shown(tab) == "×17"
  tab
}

test "an overtone that a drone brought out is kept over the next drone, once it has been pressed" {
  tab = left_on_seventeenth()
  tab.click("Sing overtone 17")
  expect is_flicking(tab)
  wait(400ms)
  tab.click("A2")
  wait(400ms)
  expect sliders(tab) == ["840", "1000", "530"] and multiple_shown(tab) == "×17"
}

test "until that overtone is pressed, the mouth stays for the one that went out of reach" {
  tab = left_on_seventeenth()
  wait(400ms)
  tab.click("A2")
  wait(400ms)
  expect sliders(tab) == ["1000", "950", "515"] and whistle_shown(tab) == "None yet"
  tab.click("C3")
  wait(400ms)
  expect multiple_shown(tab) == "×19"
}
