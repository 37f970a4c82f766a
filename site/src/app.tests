import random
import test_tabs { BrowserTab, css, open_tab, wait }
import ./helpers {
  heard, is_sounding, multiple_shown, open_with_sound, record, roll, whistle_shown,
}

with test_tabs

test "the page survives random use" {
  set_time_limit(180s)
  tab = open_tab("/")
  tab.set_frame_rate(10)
  tab.run_random_steps(80)
}

// Each drone's label, and its pitch in hertz.
const drones: List<(Text, F64)> = [("A2", 110.0), ("B2", 123.47), ("C3", 130.81), ("D3", 146.83)]

fn expect_rules_kept(tab: BrowserTab, label: Str, hertz: F64) {
  expect tab.texts(css("#drone dd")) == [label, "{hertz.to_fixed(2)} Hz"]
  shown = multiple_shown(tab)
  expect (shown == "Muffled") == (tab.value("Lips open") == "0")

  // A tune may be caught in the middle of a glide.
  if tab.is_visible("Play") {
    for lit_key in tab.texts(css(".down strong")) { expect lit_key == shown }
  }

  overtone = shown.strip_prefix("×")?.to_int() else return
  detail = tab.texts(css("#whistle dd"))[1]
  margin = detail.strip_prefix("{(F64(overtone) * hertz).to_fixed(2)} Hz, and ")
  expect (margin?.strip_suffix(" dB above its neighbors")?.to_int() else 0) >= 8
}

test "keys, drones, sliders and tunes keep the rules, in whatever order they're used" {
  set_time_limit(300s)
  var chance = random.new(each(1..=3)), drone = copy drones[2], held = Set<Text>()
  tab = open_tab("/")
  tab.set_frame_rate(5)

  // L gets ×5, which is out of reach over A2.
  tab.type("Tongue forward", "85")
  tab.click("Save to L")
  letters: List<Text> = ["a", "k", "l", "l"]
  for _ in 0..80 {
    letter = letters[chance.below(letters.size)]
    match chance.below(12) {
      0..=4 => if held.swap_remove(letter) {
        tab.key_up(letter)
      } else {
        _ = held.add(letter)
        tab.key_down(letter)
      }
      5..=7 => {
        drone = drones[chance.below(drones.size)]
        tab.click(drone.0)
      }
      8 => tab.type("Tongue forward", "{chance.below(201) * 5}")
      9 => tab.type("Lips open", "{chance.below(3) * 500}")
      10 => tab.click("Save to K")
      else => tab.click(css("fieldset .play"))
    }

    wait(500ms)
    expect_rules_kept(tab, drone.0, drone.1)
  }
}

type Effort = record | finish | play_note | save_key | fill_storage | empty_storage

// The keys, and the recording that's under way or else the one that's kept.
fn work_shown(tab: BrowserTab) -> (List<Text>, Text) {
  pads = tab.texts(css(".pad"))
  if tab.is_visible("Finish") {
    if roll(tab) != "" { return (pads, roll(tab)) }
    tab.click("Finish")
  }

  if not tab.is_visible("Yours") { return (pads, "") }
  tab.click("Yours")
  (pads, roll(tab))
}

test "leaving asks first just when it would lose work" {
  set_time_limit(120s)
  work: List<Effort> = each(
    [:record],
    [:record, :play_note],
    [:record, :play_note, :finish],
    [:play_note],
    [:save_key],
  )
  refused: List<Effort> = [:fill_storage] + work
  efforts: List<Effort> = each(work, refused, refused + [:empty_storage] + work)
  tab = open_tab("/")
  for effort in efforts {
    match effort {
      :record => if tab.is_visible("Record") { tab.click("Record") }
      :finish => tab.click("Finish")
      :play_note => tab.press("a")
      :save_key => tab.press("shift+k")
      :fill_storage => tab.set_storage_full(true)
      :empty_storage => tab.set_storage_full(false)
    }
  }

  before = work_shown(tab)
  tab.reload()
  expect tab.browser_messages().has("Leave site?") == (work_shown(tab) != before)
}

test "Undo goes back through every change in a quick run of them, of keys or of recordings" {
  set_time_limit(120s)
  var chance = random.new(each(1..=3))
  changes_keys = each(true, false)
  tab = open_tab("/")
  tab.set_frame_rate(5)
  for button in ["Record", "Sing overtone 14", "Finish"] { tab.click(button) }

  var history: List<(List<Text>, Text)> = [work_shown(tab)]
  for _ in 0..10 {
    letter = ["A", "K"][chance.below(2)]
    if not changes_keys {
      tab.click("Record")
      tab.click("Sing overtone {6 + chance.below(3)}")
      tab.click("Finish")
    } else if chance.below(3) == 0 and tab.is_enabled("Clear {letter}") {
      tab.click("Clear {letter}")
    } else {
      tab.type("Tongue forward", ["570", "730"][chance.below(2)])
      tab.click("Save to {letter}")
    }

    work = work_shown(tab)
    if history.last() != work { history.push(work) }
  }

  expect history.size > 3
  for earlier in reverse history[..history.size - 1] {
    tab.click("Undo")
    wait(600ms)
    expect work_shown(tab) == earlier
  }

  expect not tab.is_visible("Undo")
}

test "README.md's first tune goes as it says" {
  tab = open_tab("/")
  tab.click("Hold the drone")
  expect is_sounding(tab) and whistle_shown(tab) == "×8 = C6"
  record(tab, ["d", "f", "g", "j"])
  expect tab.is_visible("Recorded 4 notes.") and roll(tab) == "8 9 10 12"
}

test "README.md's link plays as it says" {
  tab = open_with_sound("/?tune=8.500-9.500-10.500-0.300-12.1000&drone=C3")
  tab.set_frame_rate(10)
  expect tab.has_text(css("p.row"), "Someone sent you a tune.")
  tab.click("Hear it")
  for (sound, length) in [
    ("×8", 500ms),
    ("×9", 500ms),
    ("×10", 500ms),
    ("silence", 300ms),
    ("×12", 1s),
  ] {
    wait(length - 1ms)
    expect heard(tab) == sound
    wait(1ms)
  }

  expect tab.texts(css("#drone dd")) == ["C3", "130.81 Hz"]
  expect tab.texts(css("#whistle dd")) == ["×12 = G6", "1569.72 Hz, and 13 dB above its neighbors"]
}
