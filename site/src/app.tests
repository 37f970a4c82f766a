import random
import test_tabs { BoundingBox, BrowserTab, css, open_blank_tab, open_tab, wait }
import ./helpers { multiple_shown, roll, store_yours, stored_as }

with test_tabs

test "the page fits a phone and a tablet, and its sliders stay put as the readout changes" {
  tab = open_tab("/?tune=8.400-9.400")
  tab.resize(each(340, 390, 800), 1400)
  top = tab.bounding_box("Lips open").y
  for (slider, amount) in [("Tongue forward", "885"), ("Tongue up", "0"), ("Lips open", "0")] {
    tab.type(slider, amount)
    expect not tab.overflows_horizontally(css("html"))
    expect tab.bounding_box("Lips open").y == top
  }
}

// Every control shows, with a picked note among some very short ones, and the readout at its
// widest.
fn fullest_page(has_touch: Bool) -> BrowserTab {
  tab = open_blank_tab()
  if has_touch { tab.add_touch_screen() }
  store_yours(tab, stored_as("11.4000-0.30-19.30-4.30-8.4000", drone: none))
  tab.visit("/?tune=8.400-9.400")
  tab.set_frame_rate(2)
  for button in ["Yours", "Pick 1: ×11, 4000 ms"] { tab.click(button) }
  wait(1s)
  tab
}

fn right_of(box: BoundingBox) -> F64 { box.x + box.width }

fn expect_keys_in_order(tab: BrowserTab, has_touch: Bool) {
  (save_width, side) = if has_touch { (44.0, 36.0) } else { (42.0, 26.0) }
  pads = tab.bounding_boxes(css(".pad"))
  for i, button in tab.bounding_boxes(css(".actions button")) {
    pad = pads[i / 2]
    expect pad.x <= button.x and right_of(button) <= right_of(pad)
    expect 0.0 <= button.y - (pad.y + pad.height) < 8.0
    expect button.height >= side and button.width >= if i % 2 == 0 { save_width } else { side }
  }

  letters = tab.bounding_boxes(css("button.pad b"))
  for i, overtone in tab.bounding_boxes(css(".pad strong")) {
    expect overtone.x - right_of(letters[i]) >= 8.0
  }
}

test "from 320 pixels up no controls overlap, nothing sticks out, and a key's buttons are under it" {
  set_time_limit(180s)
  has_touch = each(true, false)
  tab = fullest_page(has_touch)

  // The layout changes at whole numbers of rems, and is tightest on one side or the other.
  for rems in 20..=80 {
    for width in [16 * rems, 16 * rems + 1] {
      tab.resize(width, 800)
      expect not tab.overflows_horizontally(css("html"))
      controls = tab.bounding_boxes(css("button, input, #head"))
      for i, control in controls {
        expect controls[..i].filter(other => other.overlaps(control)) == []
      }

      expect_keys_in_order(tab, has_touch)
    }
  }
}

test "the page survives random use" {
  set_time_limit(180s)
  tab = open_tab("/")
  tab.set_frame_rate(10)
  tab.run_random_steps(80)
}

// Each drone's label, and its pitch in hertz.
const drones: List<(Text, F64)> = [("A2", 110.0), ("B2", 123.47), ("C3", 130.81), ("D3", 146.83)]

fn expect_rules_kept(tab: BrowserTab, label: Str, hertz: F64) {
  expect tab.texts(css("#drone dd")) == [label, "{hertz.to_fixed(2)} Hz"]
  shown = multiple_shown(tab)
  expect (shown == "Muffled") == (tab.value("Lips open") == "0")

  // A tune may be caught in the middle of a glide.
  if tab.is_visible("Play") {
    for lit_key in tab.texts(css(".down strong")) { expect lit_key == shown }
  }

  overtone = shown.strip_prefix("×")?.to_int() else return
  detail = tab.texts(css("#whistle dd"))[1]
  margin = detail.strip_prefix("{(F64(overtone) * hertz).to_fixed(2)} Hz, and ")
  expect (margin?.strip_suffix(" dB above its neighbors")?.to_int() else 0) >= 8
}

test "keys, drones, sliders and tunes keep the rules, in whatever order they're used" {
  set_time_limit(300s)
  var chance = random.new(each(1..=3)), drone = copy drones[2], held = Set<Text>()
  tab = open_tab("/")
  tab.set_frame_rate(5)

  // L gets ×5, which is out of reach over A2.
  tab.type("Tongue forward", "85")
  tab.click("Save to L")
  letters: List<Text> = ["a", "k", "l", "l"]
  for _ in 0..80 {
    letter = letters[chance.below(letters.size)]
    match chance.below(12) {
      0..=4 => if held.swap_remove(letter) {
        tab.key_up(letter)
      } else {
        _ = held.add(letter)
        tab.key_down(letter)
      }
      5..=7 => {
        drone = drones[chance.below(drones.size)]
        tab.click(drone.0)
      }
      8 => tab.type("Tongue forward", "{chance.below(201) * 5}")
      9 => tab.type("Lips open", "{chance.below(3) * 500}")
      10 => tab.click("Save to K")
      else => tab.click(css("fieldset .play"))
    }

    wait(500ms)
    expect_rules_kept(tab, drone.0, drone.1)
  }
}

type Effort = record | finish | play_note | save_key | fill_storage | empty_storage

// The keys, and the recording that's under way or else the one that's kept.
fn work_shown(tab: BrowserTab) -> (List<Text>, Text) {
  pads = tab.texts(css(".pad"))
  if tab.is_visible("Finish") {
    if roll(tab) != "" { return (pads, roll(tab)) }
    tab.click("Finish")
  }

  if not tab.is_visible("Yours") { return (pads, "") }
  tab.click("Yours")
  (pads, roll(tab))
}

test "leaving asks first just when it would lose work" {
  set_time_limit(120s)
  work: List<Effort> = each(
    [:record],
    [:record, :play_note],
    [:record, :play_note, :finish],
    [:play_note],
    [:save_key],
  )
  refused: List<Effort> = [:fill_storage] + work
  efforts: List<Effort> = each(work, refused, refused + [:empty_storage] + work)
  tab = open_tab("/")
  for effort in efforts {
    match effort {
      :record => if tab.is_visible("Record") { tab.click("Record") }
      :finish => tab.click("Finish")
      :play_note => tab.press("a")
      :save_key => tab.press("shift+k")
      :fill_storage => tab.set_storage_full(true)
      :empty_storage => tab.set_storage_full(false)
    }
  }

  before = work_shown(tab)
  tab.reload()
  expect tab.browser_messages().has("Leave site?") == (work_shown(tab) != before)
}

test "Undo goes back through every change in a quick run of them, of keys or of recordings" {
  set_time_limit(120s)
  var chance = random.new(each(1..=3))
  changes_keys = each(true, false)
  tab = open_tab("/")
  tab.set_frame_rate(5)
  for button in ["Record", "Sing overtone 14", "Finish"] { tab.click(button) }

  var history: List<(List<Text>, Text)> = [work_shown(tab)]
  for _ in 0..10 {
    letter = ["A", "K"][chance.below(2)]
    if not changes_keys {
      tab.click("Record")
      tab.click("Sing overtone {6 + chance.below(3)}")
      tab.click("Finish")
    } else if chance.below(3) == 0 and tab.is_enabled("Clear {letter}") {
      tab.click("Clear {letter}")
    } else {
      tab.type("Tongue forward", ["570", "730"][chance.below(2)])
      tab.click("Save to {letter}")
    }

    work = work_shown(tab)
    if history.last() != work { history.push(work) }
  }

  expect history.size > 3
  for earlier in reverse history[..history.size - 1] {
    tab.click("Undo")
    wait(600ms)
    expect work_shown(tab) == earlier
  }

  expect not tab.is_visible("Undo")
}
