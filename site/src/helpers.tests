// Steps and questions that the page's tests share.
import json
import test_tabs { BrowserTab, css, open_blank_tab, open_tab, wait }
import ./anatomy { Part }
import ./mouth { Amount, Mouth }
import ./tune { Tune }

// The sound loads at the first press, in 30 ms of a test's time, and a tune would wait for that.
pub fn load_sound(tab: BrowserTab) {
  tab.click(css("h1"))
  wait(30ms)
}

pub fn open_with_sound(address: Str, browser: Str = "tab") -> BrowserTab {
  tab = open_tab(address, browser: browser)
  load_sound(tab)
  tab
}

// Opens the page, and presses Play after any other buttons.
pub fn playing(address: Str, after: [Str] = [], frame_rate: Int = 10) -> BrowserTab {
  tab = open_with_sound(address)
  tab.set_frame_rate(frame_rate)
  for button in after { tab.click(button) }
  tab.click("Play")
  tab
}

// The text that's stored for a tune that has these notes, which are written as in a link.
pub fn stored_as(notes: Str, drone: Str? = "C3") -> Text {
  json.encode(Tune.from_link(notes, drone) else panic("the tune is damaged"))
}

// Stores Yours, as another tab would. A tab that's frozen in the background doesn't hear of it.
pub fn store_yours(tab: BrowserTab, stored: Str, is_heard: Bool = true) {
  tab.store(:local, "tune", stored, is_heard: is_heard)
}

// Opens the page with this stored, and chooses Yours.
pub fn with_yours(stored: Str) -> BrowserTab {
  tab = open_blank_tab()
  store_yours(tab, stored)
  tab.visit("/")
  tab.set_frame_rate(10)
  tab.click("Yours")
  tab
}

// Records these keys, for half a second each.
pub fn record(tab: BrowserTab, letters: [Str]) {
  tab.set_frame_rate(10)
  tab.click("Record")
  for letter in letters {
    tab.press(letter)
    wait(500ms)
  }

  tab.click("Finish")
}

pub fn hold(tab: BrowserTab, letter: Str, time: Duration) {
  tab.key_down(letter)
  wait(time)
  tab.key_up(letter)
}

// These two press on a handle, wherever the mouth has it now, and don't let go.
pub fn take_tongue(tab: BrowserTab) { take_handle(tab, :tongue) }
pub fn take_lip(tab: BrowserTab) { take_handle(tab, :lips) }

fn take_handle(tab: BrowserTab, part: Part) {
  point_at_handle(tab, mouth_shown(tab), part)
  tab.pointer_down()
}

// Drags a tongue that has been taken along the roof.
pub fn drag_tongue(tab: BrowserTab, reach: Amount) {
  point_at_handle(tab, Mouth { reach, lift: 1000, lips: 400 }, :tongue)
}

fn point_at_handle(tab: BrowserTab, shape: Mouth, part: Part) {
  handle = anatomy.handle(shape, part)
  tab.point_at(css("#head"), handle.x, handle.y)
}

// Presses Copy link, and gives the address to open it at.
pub fn copied_link(tab: BrowserTab) -> Text {
  tab.click("Copy link")
  "/?{(tab.copied() else "").cut('?').1 else ""}"
}

pub fn drone_shown(tab: BrowserTab) -> Text { tab.texts(css("#drone .note"))[0] }

pub fn whistle_shown(tab: BrowserTab) -> Text { tab.texts(css("#whistle .note"))[0] }

// The multiple that's named, such as "×8", or else "None" or "Muffled".
pub fn multiple_shown(tab: BrowserTab) -> Text { whistle_shown(tab).cut(' ').0 }

// The frequency that's named, such as "587.32 Hz", or else a hint.
pub fn hertz_shown(tab: BrowserTab) -> Text { tab.texts(css("#whistle dd"))[1].cut(',').0 }

pub fn softening_shown(tab: BrowserTab) -> Text { tab.texts(css(".softening span")).join("") }

pub fn is_sounding(tab: BrowserTab) -> Bool { tab.count(css("main.singing")) == 1 }

// The multiple that's named while the voice is on, or else "silence".
pub fn heard(tab: BrowserTab) -> Text {
  if is_sounding(tab) { multiple_shown(tab) } else { "silence" }
}

pub fn sliders(tab: BrowserTab) -> List<Text> {
  [tab.value("Tongue forward"), tab.value("Tongue up"), tab.value("Lips open")]
}

fn mouth_shown(tab: BrowserTab) -> Mouth {
  Mouth {
    reach: amount_of(tab, "Tongue forward"),
    lift: amount_of(tab, "Tongue up"),
    lips: amount_of(tab, "Lips open"),
  }
}

fn amount_of(tab: BrowserTab, slider: Str) -> Amount {
  Amount.of(tab.value(slider).to_int() else -1) else panic("a slider holds an amount")
}

// A flick drops the tongue by 350, and the notes in these tests have it near the roof. It has to
// break the whistle too, or the repeat wouldn't be heard.
pub fn is_flicking(tab: BrowserTab) -> Bool {
  has_dropped = amount_of(tab, "Tongue up") <= 650
  if has_dropped { expect multiple_shown(tab) == "None" }
  has_dropped
}

pub fn golden_numbers(tab: BrowserTab) -> List<Text> { tab.texts(css(".numbers button")) }

// The picture of the tune, such as "8 breath 9".
pub fn roll(tab: BrowserTab) -> Text { tab.texts(css(".roll li")).join(" ") }

pub fn struck_out(tab: BrowserTab) -> Text { tab.texts(css(".unreachable")).join(" ") }

pub fn number_in(tab: BrowserTab, selector: Str, attribute: Str) -> F64 {
  text = tab.attribute(css(selector), attribute) else panic("the attribute is missing")
  text.to_float() else panic("the attribute isn't a number")
}
