// Playing a tune that has breaths.
import test_tabs { css, wait }
import ./helpers { drone_shown, is_sounding, open_with_sound, playing, roll, sliders, struck_out }

with test_tabs

const with_breath = "/?tune=8.500-0.1000-8.500&drone=D3"

test "in a breath the voice stops, the mouth stays and the tune plays on, to a note with no flick" {
  tab = playing(with_breath)
  expect roll(tab) == "8 breath 8" and struck_out(tab) == ""
  wait(499ms)
  expect is_sounding(tab)
  mouth = sliders(tab)
  for time in [1ms, 999ms] {
    wait(time)
    expect not is_sounding(tab) and sliders(tab) == mouth and tab.is_visible("Stop")
    expect tab.texts(css(".current")) == ["breath"] and drone_shown(tab) == "D3"
    expect tab.count(css(".down")) == 0
  }

  wait(1ms)
  expect is_sounding(tab) and sliders(tab) == mouth
  wait(499ms)
  expect tab.is_visible("Stop")
  wait(1ms)
  expect tab.is_visible("Play")
}

test "Stop, Record, Hear it and another drone make no sound in a breath" {
  set_time_limit(120s)
  tab = playing(with_breath)
  wait(1s)
  (button, plays_on) = each(("Stop", false), ("Record", false), ("Hear it", true), ("C3", true))
  tab.click(button)
  expect not is_sounding(tab) and tab.is_visible("Stop") == plays_on
  wait(500ms)
  expect is_sounding(tab) == plays_on
}

type Takeover = key | golden_number | slider

test "a key, a golden number or a slider takes over in a breath, and sounds" {
  tab = playing(with_breath)
  wait(1s)
  match each(Takeover.all) {
    :key => tab.press("g")
    :golden_number => tab.click("Sing overtone 10")
    :slider => tab.type("Lips open", "500")
  }

  expect is_sounding(tab) and tab.is_visible("Play")
}

test "a tune may open and close with a breath, which leaves no voice to linger" {
  tab = open_with_sound("/?tune=0.500-8.500-0.500&drone=C3")
  tab.set_frame_rate(10)
  tab.click("A2")
  tab.click("Hear it")
  for (time, sounds) in [
    (0ms, false),
    (499ms, false),
    (1ms, true),
    (500ms, false),
    (500ms, false),
  ] {
    wait(time)
    expect is_sounding(tab) == sounds
  }

  expect tab.is_visible("Play")
}
