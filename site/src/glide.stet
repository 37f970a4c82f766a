// A mouth can't jump. It passes through every shape on its way, and brushes the overtones between.
import ./curves { ease }
import ./mouth { Amount, Mouth, full, nearest_amount }
import ./pitch { Drone }
import ./spectrum { Spectrum }
import ./tune { Milliseconds, Note }

// A tune's note knows how long it will last, and a press of a key or a golden number can't.
pub type Pace = unhurried | press | note(Milliseconds)

pub data Glide { from: Mouth, to: Mouth, pace: Pace }

const flick_depth = 350

// A note that's repeated without a breath is marked by a flick of the tongue, as in "la". This is
// the mouth that it glides back from.
pub fn flicked(from: Mouth, to: Mouth) -> Mouth {
  claim result.reach == from.reach and result.lips == from.lips

  // The tongue drops well under where it's going, or as low as it can.
  claim result.lift == 0 or result.lift <= to.lift - 350

  Mouth { ..from, lift: max(to.lift - flick_depth, 0) }
}

// Unhurried, a step to the next overtone takes about a tenth of a second, and a leap takes longer.
fn Glide.milliseconds(self) -> Int {
  tongue = max((@to.reach - @from.reach).abs(), (@to.lift - @from.lift).abs())
  unhurried = 80 + max(tongue, (@to.lips - @from.lips).abs()) / 5
  match @pace {
    :unhurried => unhurried
    :press => 80
    :note(length) => min(unhurried, length / 2)
  }
}

spec fn is_between(x: Int, a: Int, b: Int) -> Bool { min(a, b) <= x <= max(a, b) }

pub fn Glide.after(self, time: Duration) -> Mouth {
  claim is_between(result.reach, @from.reach, @to.reach)
    and is_between(result.lift, @from.lift, @to.lift)
    and is_between(result.lips, @from.lips, @to.lips)

  // The voice is never cut off between two notes.
  claim if @from.lips > 0 and @to.lips > 0 { result.lips > 0 }

  // It starts where the mouth was. Even the longest leap is over in 280 ms, and stays over.
  claim if time.ms() <= 0 { result == @from }
  claim if time.ms() >= 280 { result == @to }

  // However far it goes, a press arrives in 80 ms, and a note in the first half of its length.
  claim if @pace == :press and time.ms() >= 80 { result == @to }
  claim if @pace is :note(length) and time.ms() >= length / 2 { result == @to }

  if time.ms() <= 0 { return @from }
  if time.ms() >= @milliseconds() { return @to }
  @part_way(nearest_amount(ease(F64(time.ms()) / F64(@milliseconds()))))
}

fn Glide.part_way(self, progress: Amount) -> Mouth {
  claim if progress == 0 { result == @from }
  claim if progress == full { result == @to }
  claim is_between(result.reach, @from.reach, @to.reach)
    and is_between(result.lift, @from.lift, @to.lift)
    and is_between(result.lips, @from.lips, @to.lips)

  // The voice is never cut off between two notes.
  claim if @from.lips > 0 and @to.lips > 0 { result.lips > 0 }

  Mouth {
    reach: blend(@from.reach, @to.reach, progress),
    lift: blend(@from.lift, @to.lift, progress),
    lips: blend(@from.lips, @to.lips, progress),
  }
}

fn blend(from: Amount, to: Amount, progress: Amount) -> Amount {
  from + (to - from) * progress / full
}

// From any mouth, a note of 100 ms or more whistles for its last 50, which is longer than a frame
// at 30 a second.
pub proof fn quick_note_is_whistled(from: Mouth, note: Note, drone: Drone, time: Duration) {
  require note.milliseconds >= 100 and time.ms() >= note.milliseconds - 50
  claim if note.voicing is some(voicing) and voicing.mouth_over(drone) is some(to) {
    Spectrum.of_mouth(Glide { from, to, pace: :note(note.milliseconds) }.after(time), drone)
        .whistle()?.overtone
      == voicing.overtone
  }
}

test "a glide starts gently, is halfway at half time, and stays once it arrives" {
  leap = Glide {
    from: Mouth { reach: 800, lift: 1000, lips: 300 },
    to: Mouth { reach: 200, lift: 900, lips: 500 },
    pace: :unhurried,
  }

  expect leap.after(0ms) == leap.from and leap.after(20ms).reach == 784
  expect leap.after(100ms) == Mouth { reach: 500, lift: 950, lips: 400 }
  expect leap.after(200ms) == leap.to and leap.after(1h) == leap.to
}

test "a note's glide takes half of the note at most, and a press takes 80 ms" {
  (six, twelve) =
    (Mouth { reach: 310, lift: full, lips: 400 }, Mouth { reach: 840, lift: full, lips: 400 })
  leap = Glide { from: six, to: twelve, pace: :unhurried }
  expect leap.milliseconds() == 186
  expect Glide { ..leap, pace: :note(500) }.milliseconds() == 186
  expect Glide { ..leap, pace: :note(120) }.milliseconds() == 60
  expect Glide { ..leap, pace: :note(120) }.after(30ms) == Mouth { ..six, reach: 575 }
  expect Glide { ..leap, pace: :note(31) }.milliseconds() == 15
  expect Glide { ..leap, pace: :press }.milliseconds() == 80
  expect Glide { from: six, to: Mouth { ..six, reach: 315 }, pace: :press }.milliseconds() == 80
}

test "a glide of any length never turns back, and never jumps" {
  // At its fastest, the longest leap covers 1.5 × 1000 / 280 in a millisecond, or more if hurried.
  (pace, fastest) = each((Pace.unhurried, 6), (Pace.press, 19), (Pace.note(30), 100))
  for distance in 0..=full {
    start = Mouth { reach: 0, lift: full, lips: 400 }
    move = Glide {
      from: start,
      to: Mouth { reach: distance, lift: full - distance, lips: 400 },
      pace,
    }

    for time in 0..280 {
      (now, next) = (move.after(Duration.from_ms(time)), move.after(Duration.from_ms(time + 1)))
      expect 0 <= next.reach - now.reach <= fastest and 0 <= now.lift - next.lift <= fastest
    }
  }
}
