// Steps and questions that the page's tests share.
import test_tabs { BrowserTab, css, open_tab, wait }

// The sound loads at the first press, in 30 ms of a test's time, and a tune would wait for that.
pub fn load_sound(tab: BrowserTab) {
  tab.click(css("h1"))
  wait(30ms)
}

pub fn open_with_sound(address: Str, browser: Str = "tab") -> BrowserTab {
  tab = open_tab(address, browser: browser)
  load_sound(tab)
  tab
}

pub fn whistle_shown(tab: BrowserTab) -> Text { tab.texts(css("#whistle .note"))[0] }

// The multiple that's named, such as "×8", or else "None" or "Muffled".
pub fn multiple_shown(tab: BrowserTab) -> Text { whistle_shown(tab).cut(' ').0 }

pub fn sliders(tab: BrowserTab) -> List<Text> {
  [tab.value("Tongue forward"), tab.value("Tongue up"), tab.value("Lips open")]
}

// A flick drops the tongue by 350, and the notes in these tests have it near the roof.
pub fn is_flicking(tab: BrowserTab) -> Bool {
  (tab.value("Tongue up").to_int() else panic("a slider holds a number")) <= 650
}

// Presses on the head and moves the pointer, in millimeters. It doesn't let go.
pub fn pull(tab: BrowserTab, from: (F64, F64), to: (F64, F64)) {
  tab.point_at(css("#head"), from.0, from.1)
  tab.pointer_down()
  tab.point_at(css("#head"), to.0, to.1)
}

pub fn is_sounding(tab: BrowserTab) -> Bool { tab.count(css("main.singing")) == 1 }

pub fn number_in(tab: BrowserTab, selector: Str, attribute: Str) -> F64 {
  text = tab.attribute(css(selector), attribute) else panic("the attribute is missing")
  text.to_float() else panic("the attribute isn't a number")
}

pub fn drone_shown(tab: BrowserTab) -> Text { tab.texts(css("#drone .note"))[0] }

// The frequency that's named, such as "587.32 Hz", or else a hint.
pub fn hertz_shown(tab: BrowserTab) -> Text { tab.texts(css("#whistle dd"))[1].cut(',').0 }

pub fn struck_out(tab: BrowserTab) -> Text { tab.texts(css(".unreachable")).join(" ") }

// Presses Copy link, and gives the address to open it at.
pub fn copied_link(tab: BrowserTab) -> Text {
  tab.click("Copy link")
  "/?{(tab.copied() else "").cut('?').1 else ""}"
}
