// The drone, its overtones, and the names of notes. Frequencies are whole hundredths of a hertz, so
// that a multiple of one is exact.
import json { Json }

pub type Centihertz = Int where 1 <= it <= 1_000_000

pub table Drone | label: Str | centihertz: Centihertz {
  a2            | "A2"       | 11000
  b2            | "B2"       | 12347
  c3            | "C3"       | 13081
  d3            | "D3"       | 14683
}

Drone is Json

// An overtone is known by its multiple of the drone. Those under this range blend into the drone,
// and nobody hears them as a second note.
pub const lowest_overtone = 4
pub const highest_overtone = 19
pub type Overtone = Int where lowest_overtone <= it <= highest_overtone

pub fn overtones() -> List<Overtone> {
  var all = List<Overtone>()
  for overtone in lowest_overtone..=highest_overtone { all.push(overtone) }
  all
}

pub fn Drone.times(self, overtone: Overtone) -> Centihertz { @centihertz * overtone }

pub fn hertz(frequency: Centihertz) -> F64 { F64(frequency) / 100.0 }

const letters: List<Text> = ["C", "C♯", "D", "E♭", "E", "F", "F♯", "G", "G♯", "A", "B♭", "B"]

// The piano's nearest note, and how far a frequency is above it, in hundredths of a semitone.
pub data PianoNote { name: Text, cents: Int }

pub fn nearest_piano_note(frequency: Centihertz) -> PianoNote {
  // A4 is 440 Hz, and 57 semitones above C0.
  cents = (5700.0 + 1200.0 * (hertz(frequency) / 440.0).log2()).round().to_int_clamped()
  semitones = (cents + 50).floor_div(100)
  PianoNote {
    name: "{letters[semitones.floor_mod(12)]}{semitones.floor_div(12)}",
    cents: cents - semitones * 100,
  }
}

expect nearest_piano_note(44000) == PianoNote { name: "A4", cents: 0 }
expect nearest_piano_note(Drone.c3.times(7)) == PianoNote { name: "B♭5", cents: -31 }
expect nearest_piano_note(Drone.c3.times(12)) == PianoNote { name: "G6", cents: 2 }

test "each drone is the note that its label says" (drone: Drone) {
  expect nearest_piano_note(drone.centihertz) == PianoNote { name: drone.label, cents: 0 }
}
