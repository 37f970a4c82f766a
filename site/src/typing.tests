import test_tabs { BrowserTab, css, open_tab, wait }
import ./helpers { is_sounding, open_with_sound, record, roll }

with test_tabs

fn offering_undo() -> BrowserTab {
  tab = open_with_sound("/?tune=0.4000-8.4000")
  tab.set_frame_rate(2)
  tab.click("Clear A")
  tab
}

fn expect_stopped(tab: BrowserTab) {
  expect not is_sounding(tab) and tab.is_visible("Play")
  expect tab.attribute("Hold the drone", "aria-pressed") == "false"
  expect tab.is_visible("Undo")
}

test "Escape stops the voice and keeps Undo, whichever control has the focus" {
  set_time_limit(180s)
  tab = offering_undo()
  tab.focus("Hold the drone")

  // Tab goes through every control, apart from the toast's ×, and Undo is the last.
  for _ in 0..tab.count(css("button:enabled, input")) {
    tab.key_down("d")
    expect is_sounding(tab)
    tab.press("escape")
    expect_stopped(tab)
    tab.key_up("d")
    if tab.is_focused("Dismiss") { return }
    if tab.is_focused("Undo") { tab.focus("Dismiss") } else { tab.press("tab") }
  }

  panic("Tab never reached the toast")
}

type Playing = held_drone | lingering_key | breath | song

test "in a toast, Escape stops whatever is on, even if it's held, and only the next closes the toast" {
  set_time_limit(120s)
  tab = offering_undo()
  match each(Playing.all) {
    :held_drone => tab.click("Hold the drone")
    :lingering_key => tab.press("d")
    :breath => tab.click("Hear it")
    :song => for button in ["Taps", "Play"] { tab.click(button) }
  }

  tab.press("f8")
  tab.key_down("escape")
  expect_stopped(tab)
  tab.key_repeat("escape")
  tab.key_up("escape")
  wait(1s)
  expect_stopped(tab)
  tab.press("escape")
  wait(1s)
  expect not tab.is_visible("Undo")
}

test "with the focus on Undo, Escape stops the tune and the drone, and leaves Undo on offer" {
  set_time_limit(120s)
  tab = open_tab("/")
  record(tab, ["a", "s"])
  record(tab, ["d", "f", "g"])
  for button in ["Repeat", "Hold the drone", "Play"] { tab.click(button) }
  tab.press("f8")
  expect tab.is_focused("Undo") and tab.is_visible("Stop")
  tab.press("escape")
  expect tab.is_visible("Play") and not is_sounding(tab)
  expect tab.attribute("Hold the drone", "aria-pressed") == "false"
  wait(1s)
  tab.click("Undo")
  expect roll(tab) == "6 7"
}
