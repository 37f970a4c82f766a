import json
import random
import test_tabs { BrowserTab, css, open_tab, wait }
import ./helpers {
  copied_link, drone_shown, heard, is_sounding, load_sound, roll, sliders, store_yours, stored_as,
  with_yours,
}
import ./tune { Tune }

with test_tabs

fn stored_tune(tab: BrowserTab) -> Tune {
  json.try_decode<Tune>(tab.stored(:local, "tune") else "") else panic("no tune is stored")
}

// Positions count from 1, as they do on the page.
fn press_note(tab: BrowserTab, position: Int) {
  tab.click(css(".roll li:nth-child({position}) button"))
}

fn pick_shown(tab: BrowserTab) -> Text { tab.texts(css(".touch-up p")).join("") }

fn disabled(tab: BrowserTab) -> Text { tab.texts(css(".touch-up button:disabled")).join(", ") }

fn undo(tab: BrowserTab) {
  tab.click("Undo")
  wait(600ms)
}

// Its ×8 was found by hand, and so has a mouth of its own.
const sung = `{"notes":[{"voicing":{"overtone":6},"milliseconds":1000},{"milliseconds":1300},`
  + `{"voicing":{"overtone":8,"shape":{"reach":515,"lift":1000,"lips":450}},"milliseconds":500},`
  + `{"voicing":{"overtone":10},"milliseconds":3700}],"drone":"c3"}`

test "each touch-up is stored at once, and Undo gives back the tune with its own mouths" {
  set_time_limit(120s)
  tab = with_yours(sung)
  first = stored_tune(tab)
  expect tab.is_visible("Press a note or a breath to touch it up.")
  press_note(tab, 3)
  wait(200ms)
  expect pick_shown(tab) == "×8, 500 ms 3 of 4" and sliders(tab) == ["515", "1000", "450"]
  wait(1s)
  tab.click("Higher")
  wait(200ms)
  expect is_sounding(tab) and sliders(tab) == ["655", "1000", "400"]

  for button in ["Shorter", "Shorter", "Previous", "Remove"] { tab.click(button) }
  expect stored_tune(tab).for_link() == "6.1000-9.400-10.3700"
  expect pick_shown(tab) == "×9, 400 ms 2 of 3" and tab.is_visible("Removed a breath.")

  for button in ["Double", "Add breath"] { tab.click(button) }
  expect stored_tune(tab).for_link() == "6.1000-9.400-9.400-0.300-10.3700"
  expect pick_shown(tab) == "Breath, 300 ms 4 of 5" and disabled(tab) == "Higher, Lower"
  expect tab.texts(css(".roll [aria-pressed=true]")) == ["breath"]

  for _ in 0..6 { undo(tab) }
  expect stored_tune(tab) == first and not tab.is_visible("Undo")
}

test "a button is disabled at a limit, and a touch-up leaves the tune's own drone alone" {
  set_time_limit(120s)
  tab = with_yours(stored_as("4.60-18.3980", drone: "D3"))
  press_note(tab, 1)
  expect disabled(tab) == "Previous, Lower"
  tab.click("Shorter")
  expect pick_shown(tab) == "×4, 30 ms 1 of 2" and disabled(tab) == "Previous, Lower, Shorter"
  tab.click("Next")
  expect disabled(tab) == "Next, Higher"
  tab.click("Longer")
  expect pick_shown(tab) == "×18, 4000 ms 2 of 2" and disabled(tab) == "Next, Higher, Longer"

  for button in ["A2", "Lower", "Previous", "Higher"] { tab.click(button) }
  expect copied_link(tab) == "/?tune=6.30-17.4000&drone=A2"
  tab.reload()
  tab.click("Yours")
  expect copied_link(tab) == "/?tune=6.30-17.4000&drone=D3"
}

test "a tune's only note can't be removed, though its breath can" {
  tab = with_yours(stored_as("8.500-0.300"))
  press_note(tab, 1)
  expect tab.is_disabled("Remove")
  press_note(tab, 2)
  tab.click("Remove")
  expect pick_shown(tab) == "×8, 500 ms 1 of 1"
}

test "nothing can be added to a tune of 200" {
  set_time_limit(120s)
  tab = with_yours(stored_as("8.800-0.300-".repeat(99) + "8.800"))
  press_note(tab, 101)
  expect disabled(tab) == ""
  tab.click("Double")
  expect disabled(tab) == "Double, Add breath" and stored_tune(tab).notes.size == 200
}

test "a recording from before breaths keeps its notes and its drone, and can be touched up" {
  notes =
    `{"voicing":{"overtone":4},"milliseconds":200},{"voicing":{"overtone":9},"milliseconds":1000}`
  tab = with_yours(`{"notes":[` + notes + `],"drone":"d3"}`)
  press_note(tab, 2)
  tab.click("Longer")
  expect json.encode(stored_tune(tab)) == stored_as("4.200-9.1050", drone: "D3")
  expect drone_shown(tab) == "D3"
}

test "a note is sung when it's picked or its overtone changes, and nothing else makes a sound" {
  set_time_limit(120s)
  tab = with_yours(stored_as("8.500-0.300-10.500"))
  press_note(tab, 2)
  expect not is_sounding(tab)
  presses = [
    ("Longer", "silence"), ("Next", "×10"), ("Shorter", "silence"), ("Lower", "×9"),
    ("Double", "×9"), ("Add breath", "silence"), ("Remove", "×9"),
  ]
  for (button, sound) in presses {
    tab.click(button)
    wait(200ms)
    expect heard(tab) == sound
    wait(600ms)
  }
}

test "picking or changing stops the playing" {
  set_time_limit(120s)
  tab = with_yours(stored_as("8.500-0.300-10.500"))
  load_sound(tab)
  press_note(tab, 1)
  for button in ["Next", "Longer", "Pick 1: ×8, 500 ms", "Higher"] {
    tab.click("Play")
    expect tab.is_visible("Stop")
    tab.click(button)
    expect tab.is_visible("Play")
  }
}

type Interruption = undo | recording | other_tune | other_tab

test "the pick is dropped on Undo, Record, another tune or another tab's change, and not otherwise" {
  set_time_limit(120s)
  tab = with_yours(stored_as("8.500-9.500"))
  press_note(tab, 1)
  for button in ["Longer", "Yours", "A2", "Play", "Stop"] { tab.click(button) }
  expect pick_shown(tab) == "×8, 550 ms 1 of 2"
  match each(Interruption.all) {
    :undo => undo(tab)
    :recording => for button in ["Record", "Finish"] { tab.click(button) }
    :other_tune => for button in ["Taps", "Yours"] { tab.click(button) }
    :other_tab => store_yours(tab, stored_as("10.500-9.500"))
  }

  expect pick_shown(tab) == "" and tab.is_visible("Press a note or a breath to touch it up.")
}

test "a song, a link and a recording that's under way can't be touched up" {
  tab = with_yours(stored_as("8.500-9.500"))
  tab.visit("/?tune=8.500-9.500")
  tab.set_frame_rate(10)
  for (button, pickable) in [
    ("Sent to you", 0), ("Taps", 0), ("Yours", 2), ("Record", 0), ("Sing overtone 8", 0),
  ] {
    tab.click(button)
    expect tab.count(css(".roll button")) == pickable
  }
}

test "a touch-up and its Undo leave alone a tune that another tab stored while this one was frozen" {
  tab = with_yours(stored_as("8.500-9.500"))
  press_note(tab, 2)
  tab.click("Longer")
  store_yours(tab, stored_as("10.500-11.500"), is_heard: false)
  tab.click(each("Remove", "Undo"))
  expect stored_tune(tab).for_link() == "10.500-11.500" and pick_shown(tab) == ""
  expect roll(tab) == "10 11"
}

test "two tabs can take turns at touching up" {
  set_time_limit(120s)
  (one, other) = (with_yours(stored_as("8.500-9.500")), open_tab("/"))
  other.click("Yours")
  press_note(one, 1)
  press_note(other, 2)
  one.click("Double")
  expect pick_shown(other) == "" and pick_shown(one) == "×8, 500 ms 2 of 3"
  press_note(other, 3)
  other.click("Higher")
  one.click("Undo")
  expect stored_tune(one).for_link() == "8.500-8.500-10.500"
}

test "a tune that can't be stored can still be touched up, and leaving asks first" {
  tab = with_yours(stored_as("8.500"))
  tab.set_storage_full(true)
  press_note(tab, 1)
  for button in ["Double", "Higher"] { tab.click(button) }
  expect roll(tab) == "8 9"
  tab.reload()
  expect tab.browser_messages() == ["Leave site?"]
}

test "Undo goes back through any run of touch-ups and recordings, one at a time" {
  set_time_limit(180s)
  var chance = random.new(each(1..=2))
  tab = with_yours(sung)
  tab.set_frame_rate(2)
  var tunes: List<Tune> = [stored_tune(tab)]
  for step in 0..12 {
    if step == 6 {
      for button in ["Record", "Sing overtone 14", "Sing overtone 7", "Finish"] {
        tab.click(button)
      }
    } else {
      tab.press_in(
        css(".roll li:nth-child({1 + chance.below(stored_tune(tab).notes.size)}) button"),
        "enter",
      )
      buttons =
        tab.texts(css(".touch-up button:enabled")).filter(it => it != "Previous" and it != "Next")
      tab.click(buttons[chance.below(buttons.size)])
    }

    tunes.push(stored_tune(tab))
  }

  for earlier in reverse tunes[..12] {
    undo(tab)
    expect stored_tune(tab) == earlier
  }
}

test "Tab stops at one note, arrows move the pick, and a button that's used up gives the pick its focus" {
  set_time_limit(120s)
  tab = with_yours(stored_as("8.500-0.300-10.60"))
  tab.press_in("Copy link", "tab")
  tab.press("enter")
  expect pick_shown(tab) == "×8, 500 ms 1 of 3"
  tab.press("right")
  expect tab.is_focused("Pick 2: Breath, 300 ms") and pick_shown(tab) == "Breath, 300 ms 2 of 3"
  for key in ["tab", "tab", "enter"] { tab.press(key) }
  expect tab.is_disabled("Next") and tab.is_focused("Pick 3: ×10, 60 ms")
  tab.press_in("Higher", "enter")
  expect tab.is_focused("Higher")
  tab.press_in("Shorter", "enter")
  expect tab.is_focused("Pick 3: ×11, 30 ms")
  for key in ["f8", "enter"] { tab.press(key) }
  expect stored_tune(tab).for_link() == "8.500-0.300-11.60"
}

test "a struck-out note is picked in silence, and each touch-up's message names what it changed" {
  set_time_limit(120s)
  tab = with_yours(stored_as("4.500-8.500"))
  press_note(tab, 1)
  expect not is_sounding(tab)
  wait(200ms)
  expect sliders(tab) == ["570", "1000", "400"]
  for (button, message) in [
    ("Higher", "Raised ×4."),
    ("Higher", "Raised ×5."),
    ("Lower", "Lowered ×6."),
    ("Longer", "Lengthened ×5."),
    ("Shorter", "Shortened ×5."),
    ("Double", "Doubled ×5."),
    ("Add breath", "Added a breath after ×5."),
    ("Remove", "Removed a breath."),
  ] {
    tab.click(button)
    expect tab.is_visible(message)
  }

  expect stored_tune(tab).for_link() == "5.500-5.500-8.500"
}

test "a touch-up's Undo is offered for 10 seconds" {
  tab = with_yours(stored_as("8.500"))
  press_note(tab, 1)
  tab.click("Longer")
  wait(9s)
  expect tab.is_visible("Undo")
  wait(2s)
  expect not tab.is_visible("Undo")
}
