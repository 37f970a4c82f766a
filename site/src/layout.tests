// Where the controls lie, on phones and in wider windows.
import test_tabs { BoundingBox, BrowserTab, css, open_blank_tab, open_tab, wait }
import ./helpers { softening_shown, store_yours, stored_as, with_yours }

with test_tabs

test "the page fits a phone and a tablet, and its sliders stay put as the readout changes" {
  tab = open_tab("/?tune=8.400-9.400")
  tab.resize(each(340, 390, 800), 1400)
  top = tab.bounding_box("Lips open").y
  for (slider, amount) in [("Tongue forward", "885"), ("Tongue up", "0"), ("Lips open", "0")] {
    tab.type(slider, amount)
    expect not tab.overflows_horizontally(css("html"))
    expect tab.bounding_box("Lips open").y == top
  }
}

// Every control shows, with a picked note among some very short ones, and the readout at its
// widest.
fn fullest_page(has_touch: Bool) -> BrowserTab {
  tab = open_blank_tab()
  if has_touch { tab.add_touch_screen() }
  store_yours(tab, stored_as("11.4000-0.30-19.30-4.30-8.4000", drone: none))
  tab.visit("/?tune=8.400-9.400")
  tab.set_frame_rate(2)
  for button in ["Yours", "Pick 1: ×11, 4000 ms"] { tab.click(button) }
  wait(1s)
  tab
}

fn right_of(box: BoundingBox) -> F64 { box.x + box.width }

fn expect_keys_in_order(tab: BrowserTab, has_touch: Bool) {
  (save_width, side) = if has_touch { (44.0, 36.0) } else { (42.0, 26.0) }
  pads = tab.bounding_boxes(css(".pad"))
  for i, button in tab.bounding_boxes(css(".actions button")) {
    pad = pads[i / 2]
    expect pad.x <= button.x and right_of(button) <= right_of(pad)
    expect 0.0 <= button.y - (pad.y + pad.height) < 8.0
    expect button.height >= side and button.width >= if i % 2 == 0 { save_width } else { side }
  }

  letters = tab.bounding_boxes(css("button.pad b"))
  for i, overtone in tab.bounding_boxes(css(".pad strong")) {
    expect overtone.x - right_of(letters[i]) >= 8.0
  }
}

test "from 320 pixels up no controls overlap, nothing sticks out, and a key's buttons are under it" {
  set_time_limit(180s)
  has_touch = each(true, false)
  tab = fullest_page(has_touch)

  // The layout changes at whole numbers of rems, and is tightest on one side or the other.
  for rems in 20..=80 {
    for width in [16 * rems, 16 * rems + 1] {
      tab.resize(width, 800)
      expect not tab.overflows_horizontally(css("html"))
      controls = tab.bounding_boxes(css("button, input, #head"))
      for i, control in controls {
        expect controls[..i].filter(other => other.overlaps(control)) == []
      }

      expect_keys_in_order(tab, has_touch)
    }
  }
}

fn on_phone(width: Int) -> BrowserTab {
  tab = open_blank_tab()
  tab.add_touch_screen()
  tab.resize(width, 1400)
  tab.visit("/")
  tab
}

// The finger goes to a place in the row, and so presses whatever is on top there.
fn tap_at(tab: BrowserTab, button: Str, from_left: fn(F64) -> F64) {
  (box, row) = (tab.bounding_box(button), tab.bounding_box(css("ul")))
  x = box.x + from_left(box.width)
  tab.finger_down(css("ul"), x - row.x, box.y + box.height / 2.0 - row.y)
  tab.finger_up()
}

fn overtones(tab: BrowserTab) -> Text { tab.texts(css(".pad strong, .vacant small")).join(" ") }

type Tap = middle_of_clear | edge_of_clear | edge_of_save

test "on a phone, a tap on Clear or Save changes just its own key, even at the button's edge" {
  set_time_limit(120s)
  tab = on_phone(each(320, 360, 375, 390, 412))
  for tap in Tap.all {
    match tap {
      :middle_of_clear => tap_at(tab, "Clear A", width => width / 2.0)
      :edge_of_clear => tap_at(tab, "Clear A", width => width - 2.0)
      :edge_of_save => tap_at(tab, "Save to S", _ => 2.0)
    }

    changed = if tap == :edge_of_save { "×6 ×8" } else { "Empty ×7" }
    expect overtones(tab) == "{changed} ×8 ×9 ×10 ×11 ×12 Empty Empty"
    expect not tab.overflows_horizontally(css("html"))
    tab.store(:local, "keys", none)
    tab.reload()
  }
}

test "on a phone the softening slider, its name and its value show, and it suits a finger and stays put" {
  set_time_limit(120s)
  width = each(340, 390)
  tab = open_tab("/")
  tab.resize(width, 700)
  slider = tab.bounding_box(css("#softening"))
  expect slider.height >= 44.0 and slider.width >= 130.0
  tab.finger_down(css("#softening"), 8.0, 4.0)
  tab.finger_move(css("#softening"), slider.width - 2.0, 4.0)
  tab.finger_up()
  expect softening_shown(tab) == "12 dB" and tab.bounding_box(css("#softening")) == slider
  expect not tab.overflows_horizontally(css("html, .softening > *"))
  for part in tab.bounding_boxes(css(".softening > *")) {
    expect 0.0 <= part.x < part.x + part.width <= F64(width)
  }
}

test "in a wider window the softening slider is near Volume, and Undo doesn't cover it" {
  set_time_limit(120s)
  tab = open_tab("/")
  tab.click("Save to K")
  wait(1s)
  for width in [770, 1000, 1060, 1280] {
    tab.resize(width, 700)
    slider = tab.bounding_box(css("#softening"))
    expect (slider.y - tab.bounding_box("Volume").y).abs() < 60.0
    expect not slider.overlaps(tab.bounding_box(css(".toast")))
  }
}

test "on a phone the touch-up buttons are big enough for a finger, stay put, and aren't covered by Undo" {
  set_time_limit(120s)
  tab = with_yours(stored_as("6.1000-0.1300-8.500-10.3700"))
  tab.resize(each(340, 390), 700)
  tab.tap("Pick 3: ×8, 500 ms")
  tab.tap("Double")
  boxes = tab.bounding_boxes(css(".touch-up button"))
  tab.tap("Add breath")
  wait(1s)
  expect tab.bounding_boxes(css(".touch-up button")) == boxes
  expect not tab.overflows_horizontally(css("html, .touch-up button"))
  toast = tab.bounding_box(css(".toast"))
  expect toast.x >= 0.0 and not toast.overlaps(tab.bounding_box(css(".roll")))
  for box in boxes {
    expect box.width >= 44.0 and box.height >= 44.0 and not box.overlaps(toast)
  }
}
