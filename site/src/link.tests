// Sharing a tune by a link, and opening one.
import test_tabs { css, open_tab, wait }
import ./helpers {
  copied_link, drone_shown, is_sounding, multiple_shown, open_with_sound, playing, roll, struck_out,
}

with test_tabs

test "a copied link plays the same tune for someone else" {
  tab = playing("/", after: ["Taps"], frame_rate: 20)
  friend = open_with_sound(copied_link(tab), browser: "friend")
  expect roll(friend) == roll(tab)
  friend.click("Ode to Joy")
  friend.click("Hear it")
  wait(400ms)
  expect multiple_shown(friend) == "×6"
}

test "a damaged link says so, and the songs are still there" {
  tab = open_tab("/?tune=8.400-99")
  expect tab.is_visible("The tune in this link is damaged, and can't be played.")
  expect tab.count(css(".roll li")) == 33
}

test "a link plays a high overtone that its sender found by hand" {
  tab = open_tab("/")
  tab.type("Tongue forward", "1000")
  tab.type("Lips open", "470")
  for button in ["Save to K", "Record", "Play K, overtone 18", "Finish"] { tab.click(button) }

  friend = open_with_sound(copied_link(tab), browser: "friend")
  friend.click("Hear it")
  wait(400ms)
  expect multiple_shown(friend) == "×18"
}

test "a link opens silently over its drone, which Hear it brings back and a song leaves alone" {
  tab = open_with_sound("/?tune=4.500-5.500&drone=D3")
  expect drone_shown(tab) == "D3" and struck_out(tab) == ""
  expect multiple_shown(tab) == "×8" and not is_sounding(tab)
  tab.click("B2")
  expect drone_shown(tab) == "B2"
  tab.click("Hear it")
  wait(400ms)
  expect drone_shown(tab) == "D3" and multiple_shown(tab) == "×4"
  tab.click("Taps")
  expect drone_shown(tab) == "D3" and copied_link(tab).ends_with("-8.2040&drone=D3")
}

test "a link with an unknown drone is damaged, and a drone without a tune is ignored" {
  (query, is_damaged) = each(
    ("tune=8.500&drone=E3", true),
    ("tune=8.500&drone=", true),
    ("tune=8.500&drone", true),
    ("tune=8&drone=D3", true),
    ("drone=D3", false),
    ("drone=E3", false),
  )
  tab = open_tab("/?{query}")
  expect tab.is_visible("The tune in this link is damaged, and can't be played.") == is_damaged
  expect drone_shown(tab) == "C3" and not tab.is_visible("Hear it")
}

test "an old link has no drone, and leaves the chosen one alone" {
  tab = open_tab("/?tune=4.500-5.500")
  expect drone_shown(tab) == "C3" and struck_out(tab) == "4"
  for button in ["A2", "Hear it", "Sent to you"] { tab.click(button) }
  expect drone_shown(tab) == "A2"
}
