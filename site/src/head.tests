import test_tabs { BrowserTab, css, open_tab, wait }
import ./helpers { drag_tongue, hertz_shown, multiple_shown, number_in, sliders, take_tongue }

with test_tabs

// Where the two handles are at first, in millimeters. They're written out, so that these tests
// check the picture's geometry, which `take_tongue` takes on trust.
const tongue = (84.0, 22.0)
const lip = (132.0, 34.0)

// Presses on the head and moves the pointer. It doesn't let go.
fn pull(tab: BrowserTab, from: (F64, F64), to: (F64, F64)) {
  tab.point_at(css("#head"), from.0, from.1)
  tab.pointer_down()
  tab.point_at(css("#head"), to.0, to.1)
}

test "the mouth is drawn as 44 tubes, of which the last is as wide as the lips" {
  tab = open_tab("/")
  tab.type("Lips open", "500")
  expect tab.count(css(".tube")) == 44
  expect tab.attribute(css("polygon:last-of-type"), "points") == "133.9,20 137,20 137,28 133.9,28"
}

test "dragging the tongue along the roof changes the whistle, and not the drone" {
  tab = open_tab("/")
  pull(tab, tongue, (90.5, 15.0))
  expect multiple_shown(tab) == "×10"
  tab.point_at(css("#head"), 80.0, 15.0)
  expect multiple_shown(tab) == "×7"
  tab.point_at(css("#head"), 80.0, 50.0)
  expect multiple_shown(tab) == "None"
  expect tab.texts(css("#drone dd")) == ["C3", "130.81 Hz"]
}

test "dragging the lower lip up closes the mouth" {
  tab = open_tab("/")
  pull(tab, lip, (132.0, 20.0))
  expect sliders(tab) == ["570", "1000", "0"]
  expect multiple_shown(tab) == "Muffled"
}

test "a press moves nothing by itself, and nor does a pointer that has let go" {
  tab = open_tab("/")
  pull(tab, (60.0, 70.0), (60.0, 70.0))
  expect sliders(tab) == ["570", "1000", "400"]
  tab.pointer_up()
  tab.point_at(css("#head"), 100.0, 40.0)
  expect sliders(tab) == ["570", "1000", "400"]
}

test "a second finger takes over from the first, until the touch is interrupted" {
  tab = open_tab("/")
  tab.finger_down(css("#head"), tongue.0, tongue.1)
  tab.finger_down(css("#head"), lip.0, lip.1, finger: 2)
  tab.finger_move(css("#head"), tongue.0, 60.0)
  tab.finger_up()
  tab.finger_move(css("#head"), lip.0, 60.0, finger: 2)
  expect sliders(tab) == ["570", "1000", "1000"]
  expect tab.count(css("#head.held")) == 1
  tab.cancel_touch()
  expect tab.count(css("#head.held")) == 0
}

test "the chamber in front of the tongue glows, and the throat doesn't" {
  tab = open_tab("/")
  expect number_in(tab, "polygon:nth-of-type(35)", "fill-opacity") > 0.9
  expect number_in(tab, "polygon:nth-of-type(15)", "fill-opacity") < 0.4
}

test "ripples leave the lips only while they're open and the voice is on" {
  tab = open_tab("/")
  expect tab.count(css(".ripples")) == 0
  tab.click("Hold the drone")
  expect tab.count(css(".ripples")) == 1
  tab.type("Lips open", "0")
  expect tab.count(css(".ripples")) == 0
}

test "a tongue that's let go between overtones settles on the nearer" {
  tab = open_tab("/")
  take_tongue(tab)
  drag_tongue(tab, 625)
  wait(1s)
  expect multiple_shown(tab) == "None"
  tab.pointer_up()
  wait(300ms)
  expect multiple_shown(tab) == "×9"
}

test "the tube over the tongue's crest is drawn 2.4 mm wide" {
  tab = open_tab("/")
  tab.type("Tongue forward", "550")
  expect tab.attribute(css("polygon:nth-of-type(31)"), "points")
    == "81.9,11.5 85,11.5 85,13.9 81.9,13.9"
}

test "a tongue that's pressed and let go settles on an overtone that's up to 3 mm off" {
  (drone, reach, lift, settled, named) = each(
    ("A2", "0", "1000", "75", "660.00 Hz"),
    ("C3", "130", "900", "205", "784.86 Hz"),
    ("C3", "900", "900", "825", "1569.72 Hz"),
    ("C3", "0", "900", "0", "Slide the tongue further along the roof."),
  )
  tab = open_tab("/")
  tab.click(drone)
  tab.type("Tongue forward", reach)
  tab.type("Tongue up", lift)
  take_tongue(tab)
  tab.pointer_up()
  wait(300ms)
  expect sliders(tab) == [settled, lift, "400"] and hertz_shown(tab) == named
}
