import test_tabs { css, open_tab, wait }
import ./helpers { is_sounding }

with test_tabs

test "the page is silent until the drone is held, and again once that's let go" {
  tab = open_tab("/")
  expect not is_sounding(tab)
  tab.click("Hold the drone")
  wait(10s)
  expect is_sounding(tab) and tab.count(css(".alert")) == 0
  tab.click("Hold the drone")
  expect not is_sounding(tab)
}

test "moving the mouth sounds the voice for a moment" {
  tab = open_tab("/")
  tab.type("Lips open", "300")
  wait(600ms)
  expect is_sounding(tab)
  wait(200ms)
  expect not is_sounding(tab)
}

test "hiding the tab ends the drone" {
  tab = open_tab("/")
  tab.click("Hold the drone")
  tab.hide()
  tab.show()
  expect not is_sounding(tab)
}
