import test_tabs { BrowserTab, css, wait }
import ./helpers { is_sounding, multiple_shown, playing, roll }

with test_tabs

// Taps is 104 beats of 170 ms.
const taps_length = 17680ms

fn playing_taps() -> BrowserTab { playing("/", after: ["Taps"], frame_rate: 20) }

test "a tune moves the mouth, the keys and the roll in time, and then ends" {
  set_time_limit(120s)
  tab = playing_taps()
  expect roll(tab).starts_with("6 6 8 6 8 10 ")
  wait(400ms)
  expect multiple_shown(tab) == "×6" and tab.texts(css(".down b")) == ["A"]
  wait(3100ms)
  expect multiple_shown(tab) == "×10" and tab.texts(css(".current:nth-child(6)")) == ["10"]
  wait(taps_length - 3600ms)
  expect tab.is_visible("Stop")
  wait(1s)
  expect tab.is_visible("Play") and not is_sounding(tab)
}

test "Repeat starts the tune again" {
  set_time_limit(120s)
  tab = playing_taps()
  tab.click("Repeat")
  wait(taps_length + 400ms)
  expect tab.count(css(".current:first-child")) == 1
}

type Ending = key | slider | escape | stop

test "a key, a slider, Escape and Stop each end a tune" {
  tab = playing_taps()
  match each(Ending.all) {
    :key => tab.press("g")
    :slider => tab.type("Lips open", "0")
    :escape => tab.press("escape")
    :stop => tab.click("Stop")
  }

  wait(1s)
  expect tab.is_visible("Play") and not is_sounding(tab)
}

test "choosing another tune while one plays starts that from its top" {
  tab = playing_taps()
  wait(1s)
  tab.click("Ode to Joy")
  wait(300ms)
  expect multiple_shown(tab) == "×10" and tab.count(css(".current:first-child")) == 1
}

test "the roll draws longer notes wider, and higher ones higher" {
  bars = playing_taps().bounding_boxes(css(".roll span"))
  expect (bars[2].width + 1.0).is_near(10.0 * (bars[1].width + 1.0), 1.0)
  expect bars[5].y < bars[2].y < bars[0].y
}
