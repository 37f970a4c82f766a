import random
import ./mouth { Amount, Mouth }
import ./pitch { Overtone }
import ./tune { Note }

fn named(overtone: Overtone, reach: Amount = 0) -> Voicing {
  Voicing { overtone, shape: Mouth { reach, lift: 1000, lips: 400 } }
}

fn hold(overtone: Overtone) -> Event { :move(:takes_hold, named(overtone)) }
fn drag(overtone: Overtone) -> Event { :move(:drags, named(overtone)) }
fn drift(overtone: Overtone) -> Event { :move(:drifts, named(overtone)) }
const nothing = Event.move(:drags, none)

fn notes_of(events: [(Int, Event)], end: Int) -> List<Note> {
  var listener = Listener()
  for (at, event) in events { listener.hear(event, at) }
  listener.finish(:c3, end).notes
}

fn link_of(events: [(Int, Event)]) -> Text { Tune { notes: notes_of(events, 2000) }.for_link() }

test "an overtone is a note once it has lasted 150 ms, and from when it began" {
  expect link_of([(0, hold(6)), (500, drag(7)), (649, drag(8))]) == "6.649-8.1351"
  expect link_of([(0, hold(6)), (500, drag(7)), (650, drag(8))]) == "6.500-7.150-8.1350"
  expect link_of([(0, hold(6)), (100, nothing), (101, drag(6)), (250, :silence)]) == ""
  expect link_of([(1850, hold(6))]) == "6.150" and link_of([(1851, hold(6))]) == ""
}

test "a note keeps the mouth that it had 150 ms in" {
  moves = [(0, 500), (149, 510), (151, 520)].map(
    ((at, reach)) => (at, Event.move(:drags, named(8, reach: reach)))
  )
  expect notes_of(moves, 400) == [Note { voicing: named(8, reach: 510), milliseconds: 400 }]
}

test "a hand repeats a note only after losing it for 150 ms, or after a breath" {
  expect link_of([(0, hold(8)), (500, nothing), (649, drag(8))]) == "8.2000"
  expect link_of([(0, hold(8)), (500, nothing), (575, drag(9)), (650, drag(8))]) == "8.650-8.1350"
  expect link_of([(0, hold(8)), (700, :silence), (729, hold(8))]) == "8.2000"
  expect link_of([(0, hold(8)), (700, :silence), (730, hold(8))]) == "8.700-0.30-8.1270"
}

test "short losses don't add up, and a long one isn't forgotten for a brush of the overtone" {
  expect link_of([(0, hold(8)), (500, nothing), (600, drag(8)), (610, nothing), (710, drag(8))])
    == "8.2000"
  expect link_of([(0, hold(8)), (500, nothing), (700, drag(8)), (710, nothing), (720, drag(8))])
    == "8.720-8.1280"
}

test "an overtone that a drone brings is no note, until a hand finds it or takes hold afresh" {
  expect link_of([(0, hold(8)), (500, drift(10)), (900, drag(10))]) == "8.2000"
  expect link_of([(0, hold(8)), (500, drift(10)), (900, hold(10))]) == "8.900-10.1100"
  expect link_of([(0, hold(8)), (500, drift(10)), (800, drift(8)), (900, hold(8))]) == "8.2000"
}

// A plain model of README.md's rules for recording. It writes out what sounded in every
// millisecond, and then looks back and forth through that for the notes.
data Instant {
  press: Voicing? = none,
  named: Voicing? = none,
  is_silent: Bool = false,
  is_hands: Bool = false,
  move: Move? = none,
}

fn instants_of(events: [(Int, Event)], end: Int) -> List<Instant> {
  var instants = List<Instant>(), now = Instant { is_silent: true }
  for time in 0..end {
    now = match events.first_where(it => it.0 == time).map(it => it.1) {
      none | some(:stillness) => Instant { ..now, press: none, move: none }
      some(:press(voicing)) => Instant { press: voicing }
      some(:silence) => Instant { is_silent: true }
      some(:move(move, heard)) => {
        is_same = heard?.overtone == now.named?.overtone
        is_hands = move == :takes_hold or if is_same { now.is_hands } else { move == :drags }
        Instant { named: heard, is_hands, move }
      }
    }

    instants.push(now)
  }

  instants
}

// Whether a hand has been away from the overtone for 150 ms on end, in these instants.
fn has_lost(instants: [Instant], overtone: Overtone) -> Bool {
  var away = 0
  for instant in instants {
    is_by_hand = away > 0 or instant.move is some(:takes_hold | :drags)
    away = if is_by_hand and instant.named?.overtone != overtone { away + 1 } else { 0 }
    if away == 150 { return true }
  }

  false
}

// Where the voice first stops in this range, if that leaves a breath before the range ends.
fn breath_in(instants: [Instant], from: Int, to: Int) -> Int? {
  stop = from + try instants[from..to].find_where(it => it.is_silent)
  if to - stop >= 30 { stop } else { none }
}

fn modeled_notes(events: [(Int, Event)], end: Int) -> List<Note> {
  instants = instants_of(events, end)
  held = instants.map(it => if it.is_hands { it.named?.overtone } else { none })

  // `heard` is when the latest note was last taken up. Any stop before that has been joined to it.
  var notes = List<Note>(), latest: Voicing? = none, began = 0, heard = 0
  for time, instant in instants {
    is_stretch = held[time] is not none
      and (time == 0 or held[time - 1] != held[time])
      and time + 150 <= end
      and held[time..time + 150].all(it => it == held[time])
    voicing = (if is_stretch { instants[time + 149].named } else { instant.press }) else continue
    if latest is some(before) {
      breath = breath_in(instants, heard, time)
      heard = time
      is_same = before.overtone == voicing.overtone and breath is none
      if is_stretch and is_same and not has_lost(instants[began..time], before.overtone) {
        continue
      }

      notes.push(Note {
        voicing: before,
        milliseconds: ((breath else time) - began).clamp(30, 4000),
      })

      if breath is some(stop) {
        notes.push(Note { voicing: none, milliseconds: (time - stop).clamp(30, 4000) })
      }
    }

    (latest, began, heard) = (some(voicing), time, time)
  }

  last = latest else return notes
  stop = instants[heard..].find_where(it => it.is_silent).map(it => heard + it) else end
  notes + [Note { voicing: last, milliseconds: (stop - began).clamp(30, 4000) }]
}

// The pauses crowd round the 30 ms and the 150 ms at which the rules turn.
const pauses = [1, 10, 20, 29, 30, 50, 75, 75, 100, 149, 150, 150, 151, 200, 400]

test "a recording has just the notes and breaths that a plain model finds" (seed: u32) {
  var chance = random.new(seed), events = List<(Int, Event)>(), time = 0
  for _ in 0..chance.below(30) {
    voicing = named(8 + chance.below(2), reach: chance.below(1000))
    heard = if chance.below(4) == 0 { none } else { some(voicing) }
    event: Event = match chance.below(11) {
      0 => :press(voicing)
      1 | 2 => :silence
      3 => :move(:drifts, heard)
      4 | 5 => :move(:takes_hold, heard)
      6 => :stillness
      else => :move(:drags, heard)
    }

    events.push((time, event))
    time += if chance.below(100) == 0 { 4100 } else { pauses[chance.below(pauses.size)] }
  }

  expect notes_of(events, time) == modeled_notes(events, time)
}

test "a hand's note that would be the 201st ends the 200th where its stretch began" {
  var listener = Listener()
  for i in 0..200 { listener.hear(drag(8 + i % 2), i * 200) }
  listener.hear(drag(12), 40_100)
  listener.hear(:stillness, 40_249)
  expect not listener.recording.is_full and listener.due() == 40_250
  listener.hear(:stillness, 40_250)
  expect listener.recording.is_full
  expect listener.recording.tune(:c3, 40_250).for_link()
    == "8.200-9.200-".repeat(99) + "8.200-9.300"
}
