import test_tabs { css, open_tab, wait }
import ./helpers {
  copied_link, hold, is_sounding, multiple_shown, playing, sliders, softening_shown, whistle_shown,
}
import ./songs { Song }

with test_tabs

const soften = "Soften the whistle"

test "softening starts at 0, makes no sound, leaves the mouth alone, and isn't stored" {
  tab = open_tab("/")
  expect softening_shown(tab) == "0 dB"
  tab.type(soften, "3")
  expect softening_shown(tab) == "3 dB" and tab.attribute(soften, "aria-valuetext") == "3 dB"
  expect not is_sounding(tab) and sliders(tab) == ["570", "1000", "400"]
  tab.reload()
  expect softening_shown(tab) == "0 dB" and tab.value(soften) == "0"
}

test "softening a held note changes nothing else on the page" {
  tab = open_tab("/")
  tab.click("Hold the drone")
  tab.click("Sing overtone 8")
  wait(2s)
  before = tab.texts(css(".stage, .pad"))
  tab.type(soften, each("6", "12"))
  wait(2s)
  expect whistle_shown(tab) == "×8 = C6" and sliders(tab) == ["565", "1000", "400"]
  expect is_sounding(tab) and tab.texts(css(".stage, .pad")) == before
}

test "the keys play as before while the slider is set and has the focus" {
  tab = open_tab("/")
  tab.type(soften, "5")
  tab.click("D3")
  tab.focus(soften)
  tab.key_down("f")
  wait(2s)
  expect whistle_shown(tab).starts_with("×9 = E6") and is_sounding(tab)
  expect softening_shown(tab) == "5 dB"
}

test "a song plays on in time when it's softened in its third note, and every note is named" {
  set_time_limit(120s)
  tab = playing("/", frame_rate: 20)
  for i, note in Song.steppe.tune().notes {
    wait(100ms)
    if i == 2 { tab.type(soften, "4") }
    wait(Duration.from_ms(note.milliseconds - 101))
    expect tab.count(css(".current:nth-child({i + 1})")) == 1
    expect multiple_shown(tab) == "×{note.voicing?.overtone else panic("a song has no breaths")}"
    wait(1ms)
  }

  expect softening_shown(tab) == "4 dB"
}

test "softening adds nothing to a recording or its link, and keeps the pick" {
  set_time_limit(120s)
  tab = open_tab("/")
  tab.set_frame_rate(10)
  tab.click("Record")
  tab.key_down("d")
  wait(150ms)
  tab.type(soften, "2")
  wait(150ms)
  tab.key_up("d")
  wait(1s)
  tab.type(soften, "4")
  wait(1s)
  hold(tab, "f", 300ms)
  wait(2s)
  tab.click("Finish")
  link = copied_link(tab)
  expect link == "/?tune=8.1000-0.1300-9.1000&drone=C3"

  tab.click("Pick 3: ×9, 1000 ms")
  tab.type(soften, "5")
  expect tab.texts(css(".roll [aria-pressed=true]")) == ["9"]
  expect softening_shown(open_tab(link)) == "0 dB"
}

test "the slider goes by keyboard in steps of 1 from 0 to 12, and shut lips stay silent" {
  tab = open_tab("/")
  tab.type("Lips open", "0")
  wait(1s)
  for (key, shown) in [("end", "12 dB"), ("right", "12 dB"), ("left", "11 dB"), ("home", "0 dB")] {
    tab.press_in(soften, key)
    expect softening_shown(tab) == shown
    expect not is_sounding(tab) and whistle_shown(tab) == "Muffled"
  }
}
