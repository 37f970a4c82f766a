// A tune is a row of mouths, each held for a while over one drone, and of the breaths between them.
import json { Json }
import ./keys { Voicing }
import ./pitch { Drone, Overtone }

pub const shortest_note = 30
const longest_note = 4000
pub type Milliseconds = Int where shortest_note <= it <= longest_note

pub fn nearest_length(length: Int) -> Milliseconds { length.clamp(shortest_note, longest_note) }

// This keeps a tune's link short enough to send. Breaths count too.
pub const most_notes = 200

// One that has no voicing is a breath.
pub data Note { voicing: Voicing?, milliseconds: Milliseconds }
Note is Json

pub fn Note.is_breath(self) -> Bool { @voicing is none }

pub fn Note.name(self) -> Text {
  if @voicing is some(voicing) { "×{voicing.overtone}" } else { "Breath" }
}

// The songs have no drone of their own, and nor do older links and recordings.
pub data Tune { notes: List<Note> = [], drone: Drone? = none } where notes.size <= most_notes
Tune is Json

// How many notes it has, apart from its breaths.
pub fn Tune.sung_count(self) -> Int { @notes.count(note => not note.is_breath()) }

// A link has each note's overtone and length, as in "8.400-9.250", and leaves out the mouths. A
// breath has 0 for its overtone.
pub fn Tune.for_link(self) -> Text {
  @notes
    .map(note => "{note.voicing.map(it => Int(it.overtone)) else 0}.{note.milliseconds}")
    .join("-")
}

// Reads what `for_link` writes. Lengths are counted in beats of this many milliseconds.
pub fn Tune.parse(text: Str, beat: Int = 1) -> Tune? {
  var notes = List<Note>()
  for word in text.split('-') { notes.push(try parse_note(word, beat)) }
  if notes.size > most_notes or notes.all(note => note.is_breath()) { return none }
  Tune { notes }
}

// A link may name a drone too, by its label. One that names anything else is damaged.
pub fn Tune.from_link(notes: Str, label: Str?) -> Tune? {
  claim if result is some(sent) { sent.drone?.label == label }
  claim if result is some(sent) {
    any note in sent.notes { note.voicing is not none }
  }

  bare = try Tune.parse(notes)
  wanted = label else return bare
  Tune { ..bare, drone: try Drone.all.first_where(drone => drone.label == wanted) }
}

fn parse_note(word: Str, beat: Int) -> Note? {
  (overtone, some(beats)) = word.cut('.') else return none
  milliseconds = try Milliseconds.of(try (try beats.to_int()).checked_mul(beat))
  if overtone == "0" { return Note { voicing: none, milliseconds } }
  Note { voicing: Voicing { overtone: try Overtone.of(try overtone.to_int()) }, milliseconds }
}
