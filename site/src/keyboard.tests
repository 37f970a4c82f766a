import test_tabs { BrowserTab, css, open_blank_tab, open_tab, wait }
import ./helpers { is_sounding, load_sound, multiple_shown, record, sliders }

with test_tabs

fn pad(tab: BrowserTab, key: Key) -> Text { tab.texts(css(".pad"))[Int(key)] }

test "each key whistles the overtone that it shows, over every drone" {
  set_time_limit(120s)
  tab = open_tab("/")
  tab.set_frame_rate(10)
  expect tab.texts(css(".pad")).join(", ")
    == "A ×6 G5, S ×7 B♭5, D ×8 C6, F ×9 D6, G ×10 E6, H ×11 F♯6, J ×12 G6, K Empty, L Empty"
  tab.click(each("A2", "B2", "C3", "D3"))
  for i, letter in ["a", "s", "d", "f", "g", "h", "j"] {
    tab.press(letter)
    wait(400ms)
    expect multiple_shown(tab) == "×{6 + i}"
  }
}

test "letting go of the newer of two keys returns to the older" {
  tab = open_tab("/")
  tab.key_down("a")
  tab.key_down("j")
  tab.key_repeat("a")
  wait(1s)
  expect multiple_shown(tab) == "×12" and tab.texts(css(".down b")) == ["J"]
  tab.key_up("j")
  wait(1s)
  expect multiple_shown(tab) == "×6" and is_sounding(tab)
  tab.key_up("a")
  wait(1s)
  expect not is_sounding(tab) and tab.count(css(".down")) == 0
}

test "a pad sounds until the pointer lifts, even somewhere else" {
  tab = open_tab("/")
  tab.hover("Play G, overtone 10")
  tab.pointer_down()
  tab.point_at(css("h1"), 5.0, 5.0)
  wait(2s)
  expect multiple_shown(tab) == "×10" and is_sounding(tab)
  tab.pointer_up()
  wait(1s)
  expect not is_sounding(tab)
}

test "Enter plays a pad, Escape hushes it, and the browser's shortcuts are left alone" {
  tab = open_tab("/")
  tab.press("ctrl+a")
  expect not is_sounding(tab)
  tab.press_in("Play F, overtone 9", "enter")
  wait(300ms)
  expect multiple_shown(tab) == "×9" and is_sounding(tab)
  tab.press("escape")
  expect not is_sounding(tab)
}

test "a saved mouth comes back exactly, after a reload" {
  tab = open_tab("/")
  tab.type("Lips open", "1000")
  tab.click("Save to K")
  tab.reload()
  expect pad(tab, :k) == "K ×13 G♯6"
  tab.press("k")
  wait(400ms)
  expect sliders(tab) == ["570", "1000", "1000"]
}

test "a mouth that doesn't whistle isn't saved" {
  tab = open_tab("/")
  tab.type("Tongue up", "0")
  tab.press("shift+a")
  expect tab.is_visible("This mouth isn't whistling. Find an overtone, and then save it.")
  expect pad(tab, :a) == "A ×6 G5"
}

test "Undo takes back the latest change to a key" {
  tab = open_tab("/")
  tab.press("shift+a")
  tab.click("Clear A")
  expect pad(tab, :a) == "A Empty"
  tab.press("a")
  expect not is_sounding(tab)
  tab.click("Undo")
  expect pad(tab, :a) == "A ×8 C6"
}

test "Undo leaves what another tab has saved since" {
  (one, other) = (open_tab("/"), open_tab("/"))
  one.click("Clear A")
  other.click("Save to A")
  one.click("Undo")
  expect pad(one, :a) == "A ×8 C6"
}

test "a key whose overtone is out of reach says so, and stays silent" {
  tab = open_tab("/")
  tab.type("Tongue forward", "85")
  tab.click("Save to L")
  tab.click("A2")
  wait(1s)
  tab.press("l")
  expect pad(tab, :l) == "L ×5 Not over A2" and not is_sounding(tab)
}

test "damaged storage gives the starting keys" {
  tab = open_blank_tab()
  tab.store(:local, "keys", `{"voicings":[["a",{"overtone":900}]]}`)
  tab.visit("/")
  expect pad(tab, :a) == "A ×6 G5"
}

test "a held key keeps its overtone when the drone changes in mid-glide" {
  tab = open_tab("/")
  tab.key_down("j")
  wait(50ms)
  tab.click("A2")
  wait(1s)
  expect multiple_shown(tab) == "×12"
}

test "no key is left stuck down by Command" {
  tab = open_tab("/")
  tab.key_down("a")
  tab.key_down("s")
  tab.press("meta+c")
  wait(1s)
  expect not is_sounding(tab)
}

test "a key shows its note over the chosen drone, and the tongue that it will give" {
  tab = open_tab("/")
  tab.click("A2")
  expect pad(tab, :j) == "J ×12 E6"
  pictured = tab.attribute(css("li:nth-child(7) .muscle"), "d")
  tab.press("j")
  wait(400ms)
  expect pictured is not none and tab.attribute(css(".tongue"), "d") == pictured
}

test "a key that was down when the window was left doesn't sound again" {
  tab = open_tab("/")
  tab.key_down("a")
  tab.hide()
  tab.show()
  tab.press("g")
  wait(1s)
  expect multiple_shown(tab) == "×10" and not is_sounding(tab)
}

// ×5 is out of reach over A2, where this same mouth whistles ×6.
fn with_fifth_on_l() -> BrowserTab {
  tab = open_tab("/")
  tab.set_frame_rate(10)
  tab.type("Tongue forward", "85")
  tab.click("Save to L")
  tab
}

test "a held key is let go when a new drone puts it out of reach" {
  tab = with_fifth_on_l()
  tab.key_down("l")
  expect tab.texts(css(".down b")) == ["L"]
  tab.click("A2")
  wait(1s)
  expect tab.count(css(".down")) == 0 and not is_sounding(tab)
}

test "a held key that has gone out of reach gives way to an older one" {
  tab = with_fifth_on_l()
  tab.key_down("g")
  tab.key_down("l")
  is_under_another = each(false, true)
  if is_under_another { tab.key_down("j") }
  tab.click("A2")
  if is_under_another { tab.key_up("j") }
  wait(1s)
  expect tab.texts(css(".down b")) == ["G"] and multiple_shown(tab) == "×10"
}

test "a tune doesn't light a key that a new drone has put out of reach" {
  tab = with_fifth_on_l()
  load_sound(tab)
  record(tab, ["l"])
  tab.click("Play")
  expect tab.texts(css(".down b")) == ["L"]
  tab.click("A2")
  expect tab.count(css(".down")) == 0 and tab.is_visible("Stop")
}

type Loss = undone | cleared_elsewhere | replaced_elsewhere

test "a held key is let go when Undo or another tab takes its overtone away" {
  (tab, other) = (open_tab("/"), open_tab("/"))
  tab.click("Save to A")
  tab.key_down("a")
  match each(Loss.all) {
    :undone => tab.click("Undo")
    :cleared_elsewhere => other.click("Clear A")
    :replaced_elsewhere => {
      other.type("Tongue forward", "730")
      other.click("Save to A")
    }
  }

  wait(1s)
  expect tab.count(css(".down")) == 0 and not is_sounding(tab)
}

test "a held key sounds on while its own mouth is saved, or another key is cleared" {
  tab = open_tab("/")
  tab.key_down("a")
  wait(400ms)
  tab.click("Save to A")
  tab.click("Clear S")
  wait(1s)
  expect tab.texts(css(".down b")) == ["A"] and multiple_shown(tab) == "×6" and is_sounding(tab)
}

test "Undo brings back the mouth that a double click on Save replaced" {
  tab = open_tab("/")
  tab.double_click("Save to A")
  expect pad(tab, :a) == "A ×8 C6"
  tab.click("Undo")
  expect pad(tab, :a) == "A ×6 G5"
}

test "a double click on Undo takes back just one change" {
  tab = open_tab("/")
  tab.click("Save to K")
  tab.click("Save to L")
  tab.hover("Undo")
  for _ in 0..2 {
    tab.pointer_down()
    tab.pointer_up()
    wait(300ms)
  }

  expect [pad(tab, :k), pad(tab, :l)] == ["K ×8 C6", "L Empty"]
}

test "Undo brings back a key that another tab saved while this one was frozen" {
  (tab, other) = (open_tab("/"), open_tab("/", browser: "other"))
  other.type("Tongue forward", "730")
  other.click("Save to A")
  tab.store(:local, "keys", other.stored(:local, "keys"), is_heard: false)
  tab.click(each("Save to A", "Clear A"))
  tab.click("Undo")
  expect pad(tab, :a) == "A ×10 E6"
}

test "a key's Undo is offered for 6 seconds, and not for a save that changes nothing" {
  tab = open_tab("/")
  tab.click("Save to K")
  expect tab.is_visible("Saved ×8 to K.")
  wait(5s)
  expect tab.is_visible("Undo")
  wait(2s)
  expect not tab.is_visible("Undo") and not tab.is_visible("Saved ×8 to K.")
  tab.click("Save to K")
  expect tab.is_visible("Saved ×8 to K.") and not tab.is_visible("Undo")
}
