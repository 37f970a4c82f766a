// The tunes that come with the page. A bugle has only overtones too, so its calls fit exactly.
import ./tune { Tune }

// This one was written for the page, on the five overtones that Tuvan melodies favor.
const steppe_score = "6.4-8.2-9.1-10.1-12.4-10.2-9.1-10.1-8.4-9.2-8.1-9.1-10.2-9.2-6.4"
  + "-8.2-9.1-10.1-12.2-10.1-12.1-10.2-9.1-10.1-9.2-8.1-9.1-6.2-8.2-9.1-10.1-9.2-8.8"

const taps_score = "6.3-6.1-8.10-6.3-8.1-10.10-6.2-8.2-10.4-6.2-8.2-10.4-6.2-8.2-10.10"
  + "-8.3-10.1-12.8-10.4-8.4-6.10-6.3-6.1-8.12"

const joy_score = "10.2-10.2-11.2-12.2-12.2-11.2-10.2-9.2-8.2-8.2-9.2-10.2-10.3-9.1-9.4"
  + "-10.2-10.2-11.2-12.2-12.2-11.2-10.2-9.2-8.2-8.2-9.2-10.2-9.3-8.1-8.4"

pub table Song | title: Str    | beat: Int | score: Str {
  steppe       | "Steppe Ride" | 190       | steppe_score
  taps         | "Taps"        | 170       | taps_score
  joy          | "Ode to Joy"  | 230       | joy_score
}

pub fn Song.tune(self) -> Tune {
  Tune.parse(@score, beat: @beat) else panic("the scores are tested")
}

test "every song can be played on the starting keys" {
  for song in Song.all {
    expect song.tune().notes.all(note => note.voicing?.overtone is some(6..=12))
  }
}
