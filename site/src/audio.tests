// A tune that has to wait for the sound. The scripts in test/ try longer waits, and failures.
import test_tabs { css, open_tab, wait }
import ./helpers { is_sounding, sliders }

with test_tabs

test "a tune that has had to wait for the sound starts from its top, and keeps its time" {
  tab = open_tab("/?tune=6.500-12.500")
  tab.set_frame_rate(10)
  tab.click("Hear it")
  wait(29ms)
  expect tab.is_visible("Stop") and tab.count(css(".current")) == 0 and not is_sounding(tab)
  for (time, lit) in [(1ms, "6"), (499ms, "6"), (1ms, "12"), (499ms, "12"), (1ms, "")] {
    wait(time)
    expect tab.texts(css(".current")).join("") == lit and tab.texts(css(".sound-notice span")) == []
  }
}

test "Escape or leaving the tab cancels a tune that's waiting for the sound" {
  tab = open_tab("/")
  tab.click("Play")
  if each(true, false) {
    tab.press("escape")
  } else {
    tab.hide()
    tab.show()
  }

  wait(100ms)
  expect tab.is_visible("Play") and not is_sounding(tab) and sliders(tab) == ["570", "1000", "400"]
}
