import random
import test_tabs { BrowserTab, css, open_tab, wait }
import ./helpers { drag_tongue, take_tongue, whistle_shown }

with test_tabs

test "the whistle is given as a multiple, a note and a frequency" {
  tab = open_tab("/")
  expect tab.texts(css("#whistle dd")) == ["×8 = C6", "1046.48 Hz, and 15 dB above its neighbors"]
  tab.type("Tongue forward", "455")
  expect whistle_shown(tab) == "×7 = B♭5 31 cents flat"
  tab.type("Tongue forward", "885")
  expect whistle_shown(tab) == "×13 = G♯6 40 cents sharp"
}

test "a mouth that doesn't whistle is told what to change" {
  (slider, amount, hint) = each(
    ("Tongue forward", "615", "Nearly. Slide the tongue a hair either way."),
    ("Tongue forward", "1000", "Draw the tongue back a little."),
    ("Tongue up", "200", "Press the tongue up to the roof of the mouth."),
    ("Lips open", "30", "Open the lips a little."),
    ("Lips open", "920", "Bring the lips closer together."),
  )
  tab = open_tab("/")
  tab.type(slider, amount)
  expect tab.texts(css("#whistle dd")) == ["None yet", hint]
}

const nearly = "Nearly. Slide the tongue a hair either way."
const further = "Slide the tongue further along the roof."

fn shape_mouth(tab: BrowserTab, shape: Mouth) {
  tab.type("Tongue forward", "{shape.reach}")
  tab.type("Tongue up", "{shape.lift}")
  tab.type("Lips open", "{shape.lips}")
}

test "a tongue that's far from any whistle isn't told that it's nearly there" {
  (drone, shape, hint) = each(
    ("C3", Mouth { reach: 0, lift: 900, lips: 400 }, further),
    ("A2", Mouth { reach: 225, lift: 1000, lips: 285 }, further),
    ("A2", Mouth { reach: 0, lift: 1000, lips: 400 }, nearly),
  )
  tab = open_tab("/")
  tab.click(drone)
  shape_mouth(tab, shape)
  expect tab.texts(css("#whistle dd")) == ["None yet", hint]
}

test "a mouth is told that it's nearly there just when letting go of its tongue finds a whistle" {
  set_time_limit(120s)
  drone = each(Drone.all)
  tab = open_tab("/")
  tab.set_frame_rate(5)
  tab.click(drone.label)
  var chance = random.new(Int(drone)), hints = Set<Text>()
  for _ in 0..20 {
    // These are the mouths that get none of the other hints.
    shape_mouth(tab, Mouth {
      reach: 5 * chance.below(181),
      lift: 900 + 5 * chance.below(21),
      lips: 250 + 5 * chance.below(71),
    })

    ["None yet", hint] = tab.texts(css("#whistle dd")) else continue
    take_tongue(tab)
    tab.pointer_up()
    wait(400ms)
    expect hint == if whistle_shown(tab) == "None yet" { further } else { nearly }
    _ = hints.add(hint)
  }

  expect hints.size == 2
}

test "the hint follows a tongue that's still being dragged, and a change of drone" {
  tab = open_tab("/")
  take_tongue(tab)
  drag_tongue(tab, 625)
  expect tab.texts(css("#whistle dd")) == ["None yet", nearly]
  tab.pointer_up()
  shape_mouth(tab, Mouth { reach: 225, lift: 1000, lips: 285 })
  expect tab.texts(css("#whistle dd")) == ["None yet", further]
  tab.click("B2")
  expect tab.texts(css("#whistle dd")) == ["None yet", nearly]
}
