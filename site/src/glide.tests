// How long the page takes over each glide, and that quick notes are still named.
import random
import test_tabs { css, open_tab, wait }
import ./helpers {
  golden_numbers, hold, is_sounding, load_sound, multiple_shown, open_with_sound, playing, sliders,
  take_tongue,
}
import ./songs { Song }

with test_tabs

type Cause = key | golden_number | new_drone | settling

test "a press glides for 80 ms, and a change of drone or a settling tongue takes its time" {
  tab = open_tab("/")
  tab.set_frame_rate(1000)

  // They go from 570 to 840, from 570 to 425, and from 0 to 75.
  (half_of_glide, halfway) = match each(Cause.all) {
    :key => {
      tab.press("j")
      (40ms, "705")
    }
    :golden_number => {
      tab.click("Sing overtone 12")
      (40ms, "705")
    }
    :new_drone => {
      tab.click("A2")
      (55ms, "495")
    }
    :settling => {
      tab.click("A2")
      tab.type("Tongue forward", "0")
      take_tongue(tab)
      tab.pointer_up()
      (48ms, "40")
    }
  }

  wait(half_of_glide)
  expect tab.value("Tongue forward") == halfway
}

test "each of six quick taps is named" {
  tab = open_tab("/")
  hold(tab, "a", 500ms)
  for _ in 0..3 {
    for (letter, multiple) in [("j", "×12"), ("a", "×6")] {
      tab.key_down(letter)
      wait(120ms)
      expect multiple_shown(tab) == multiple
      tab.key_up(letter)
    }
  }
}

// The tongue has the farthest to go over A2.
test "at 30 frames a second, every note of a song is named before the next begins" {
  set_time_limit(180s)
  song = each(Song.all)
  tab = playing("/", after: ["A2", song.title], frame_rate: 30)
  for i, note in song.tune().notes {
    wait(Duration.from_ms(note.milliseconds - 1))
    expect tab.count(css(".current:nth-child({i + 1})")) == 1
    expect multiple_shown(tab) == "×{note.voicing?.overtone else panic("a song has no breaths")}"
    wait(1ms)
  }
}

test "each note of a quick passage is named in its own time, and the tempo is kept" {
  drone = each("C3", "A2", "B2", "D3")
  tab = playing("/?tune=6.500-12.120-6.120-12.120-12.120-8.500", after: [drone], frame_rate: 30)
  for (overtone, length) in [(6, 500), (12, 120), (6, 120), (12, 120), (12, 120), (8, 500)] {
    wait(Duration.from_ms(length - 1))
    expect multiple_shown(tab) == "×{overtone}" and tab.is_visible("Stop")
    wait(1ms)
  }

  expect tab.is_visible("Play")
}

test "any note in reach that lasts 100 ms is named before the next, at 30 frames a second or more" {
  set_time_limit(120s)
  (drone, frame_rate) = each(("A2", 30), ("B2", 31), ("C3", 60), ("D3", 30))
  tab = open_tab("/")
  tab.click(drone)
  golden = golden_numbers(tab)

  // The widest leaps and their repeats come first, and then notes that are drawn at random.
  (low, high) = (golden[0], golden[golden.size - 1])
  var chance = random.new(frame_rate), notes = [high, high, low, low, high].map(it => (it, 100))
  for _ in 0..25 {
    notes.push((golden[chance.below(golden.size)], 100 + chance.below(25)))
  }

  tab.visit("/?tune={notes.map(((overtone, length)) => "{overtone}.{length}").join("-")}")
  load_sound(tab)
  tab.set_frame_rate(frame_rate)
  tab.click(drone)
  tab.click("Play")
  for (overtone, length) in notes {
    wait(Duration.from_ms(length - 1))
    expect multiple_shown(tab) == "×{overtone}"
    wait(1ms)
  }
}

test "a note's glide takes half of a short note, and its usual time in a long one" {
  set_time_limit(120s)
  (length, half_of_glide) = each((120, 30ms), (500, 93ms))
  tab = open_with_sound("/?tune=6.500-12.{length}")
  tab.click("Hear it")
  wait(450ms)
  tab.set_frame_rate(1000)
  wait(50ms + half_of_glide)
  expect sliders(tab) == ["575", "1000", "400"]
  wait(half_of_glide)
  expect sliders(tab) == ["840", "1000", "400"]
}

test "pressing the drone that's already chosen doesn't slow a quick note" {
  tab = open_with_sound("/?tune=6.500-12.100-6.500")
  tab.click("Hear it")
  wait(510ms)
  tab.click("C3")
  wait(89ms)
  expect multiple_shown(tab) == "×12"
}

test "a quick note is named after a breath too" {
  tab = playing("/?tune=5.100-0.30-19.100-0.30-19.100-0.500-5.100", frame_rate: 30)
  for (breath, overtone) in [(0ms, 5), (30ms, 19), (30ms, 19), (500ms, 5)] {
    wait(breath + 99ms)
    expect multiple_shown(tab) == "×{overtone}" and is_sounding(tab)
    wait(1ms)
  }
}
