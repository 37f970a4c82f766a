import test_tabs { BrowserTab, css, open_tab, wait }
import ./helpers { golden_numbers, multiple_shown, number_in }

with test_tabs

fn needle(tab: BrowserTab, harmonic: Int) -> F64 {
  number_in(tab, "line.needle:nth-of-type({harmonic})", "y2")
}

// Where the sheen's lightest color is, in the stone's own units.
fn brightest_x(tab: BrowserTab) -> F64 {
  stops = List.filled_by(tab.count(css("#sheen stop")), i => "#sheen stop:nth-child({i + 1})")
  best = stops.max_by(stop => lightness(tab, stop)) else panic("the sheen has no colors")
  number_in(tab, best, "offset") * 714.0
}

fn lightness(tab: BrowserTab, stop: Str) -> Int {
  color = tab.attribute(css(stop), "stop-color") else ""
  (color.replace("%)", "").cut_last(' ').1 else "").to_int() else panic("that isn't a color")
}

test "the band and the lit needle lie on the whistled overtone" {
  (reach, overtone, x) = each(("310", 6, 204), ("730", 10, 340))
  tab = open_tab("/")
  tab.type("Tongue forward", reach)
  expect brightest_x(tab).is_near(F64(x), 0.01)
  expect tab.attribute(css(".needle.named"), "transform") == "translate({x} 110)"
  expect tab.texts(css(".numbers .named")) == ["{overtone}"]

  // 8 dB is 12.8 units.
  expect needle(tab, overtone) >= max(needle(tab, overtone - 1), needle(tab, overtone + 1)) + 12.8
}

test "between two overtones, the band is there but nothing is lit" {
  tab = open_tab("/")
  tab.type("Tongue forward", "615")
  expect brightest_x(tab).is_near(8.5 * 34.0, 0.01)
  expect tab.count(css(".stone .named")) == 0
}

test "a closed mouth leaves four needles, at -12, -22, -32 and -42 dB" {
  tab = open_tab("/")
  tab.type("Lips open", "0")
  needles = List.filled_by(20, i => needle(tab, i + 1))
  expect needles[..4] == [60.8, 44.8, 28.8, 12.8] and needles[4..].all(reach => reach == 0.0)
}

test "pressing an overtone glides the tongue to it" {
  tab = open_tab("/")
  tab.click("Sing overtone 12")
  wait(45ms)
  expect 600 < (tab.value("Tongue forward").to_int() else 0) < 800
  wait(300ms)
  expect multiple_shown(tab) == "×12"
}

test "a slider interrupts a glide" {
  tab = open_tab("/")
  tab.click("Sing overtone 12")
  wait(50ms)
  tab.type("Tongue forward", "310")
  wait(300ms)
  expect multiple_shown(tab) == "×6"
}

// The mouths were learned by the build, whose sines and logarithms may differ from a browser's.
test "every golden number sings its own overtone, over every drone" {
  set_time_limit(120s)
  (drone, golden) = each(
    ("A2", "6 7 8 9 10 11 12 13 14 15 16 17"),
    ("B2", "5 6 7 8 9 10 11 12 13 14 15 16 17 18 19"),
    ("C3", "5 6 7 8 9 10 11 12 13 14 15 16 17 18 19"),
    ("D3", "4 5 6 7 8 9 10 11 12 13 14 15 16 17 18"),
  )
  tab = open_tab("/")
  tab.set_frame_rate(5)
  tab.click(drone)
  expect golden_numbers(tab).join(" ") == golden
  for overtone in golden.words() {
    tab.click("Sing overtone {overtone}")
    wait(500ms)
    expect multiple_shown(tab) == "×{overtone}"
  }
}

test "any run of keys and golden numbers names each on the first frame after 80 ms" {
  set_time_limit(120s)
  tab = open_tab("/")
  tab.set_frame_rate(50)
  tab.click(each("A2", "B2", "C3", "D3"))
  golden = golden_numbers(tab)
  var chance = random.new(golden.size)
  for _ in 0..20 {
    overtone = golden[chance.below(golden.size)]
    pad = css(".pad", showing: "×{overtone}")
    tab.click(
      if tab.count(pad) == 1 and chance.below(3) > 0 { pad } else { "Sing overtone {overtone}" }
    )
    wait(100ms)
    expect multiple_shown(tab) == "×{overtone}"
  }
}
