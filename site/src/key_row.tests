import test_tabs { BrowserTab, css, open_blank_tab }

with test_tabs

fn on_phone(width: Int) -> BrowserTab {
  tab = open_blank_tab()
  tab.add_touch_screen()
  tab.resize(width, 1400)
  tab.visit("/")
  tab
}

// The finger goes to a place in the row, and so presses whatever is on top there.
fn tap_at(tab: BrowserTab, button: Str, from_left: fn(F64) -> F64) {
  (box, row) = (tab.bounding_box(button), tab.bounding_box(css("ul")))
  x = box.x + from_left(box.width)
  tab.finger_down(css("ul"), x - row.x, box.y + box.height / 2.0 - row.y)
  tab.finger_up()
}

fn overtones(tab: BrowserTab) -> Text { tab.texts(css(".pad strong, .vacant small")).join(" ") }

type Tap = middle_of_clear | edge_of_clear | edge_of_save

test "on a phone, a tap on Clear or Save changes just its own key, even at the button's edge" {
  set_time_limit(120s)
  tab = on_phone(each(320, 360, 375, 390, 412))
  for tap in Tap.all {
    match tap {
      :middle_of_clear => tap_at(tab, "Clear A", width => width / 2.0)
      :edge_of_clear => tap_at(tab, "Clear A", width => width - 2.0)
      :edge_of_save => tap_at(tab, "Save to S", _ => 2.0)
    }

    changed = if tap == :edge_of_save { "×6 ×8" } else { "Empty ×7" }
    expect overtones(tab) == "{changed} ×8 ×9 ×10 ×11 ×12 Empty Empty"
    expect not tab.overflows_horizontally(css("html"))
    tab.store(:local, "keys", none)
    tab.reload()
  }
}
