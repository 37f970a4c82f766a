// The changes that can be made to one note or breath of a tune.
import ./ear
import ./keys { Voicing }
import ./pitch { Drone, Overtone, highest_overtone, lowest_overtone }
import ./tune { Note, Tune, most_notes, nearest_length }

pub table Touch | label: Str   | verb: Str {
  higher        | "Higher"     | "Raised"
  lower         | "Lower"      | "Lowered"
  longer        | "Longer"     | "Lengthened"
  shorter       | "Shorter"    | "Shortened"
  double        | "Double"     | "Doubled"
  add_breath    | "Add breath" | "Added a breath after"
  remove        | "Remove"     | "Removed"
}

const length_step = 50
const new_breath = Note { voicing: none, milliseconds: 300 }

// A tune, and the position in it of the note or breath that's picked.
pub data Draft { tune: Tune, pick: Int } where 0 <= pick < tune.notes.size

pub fn Draft.picked(self) -> Note { @tune.notes[@pick] }

// The position that's this far from the pick, if the tune has one.
pub fn Draft.beside(self, step: Int) -> Int? {
  if 0 <= @pick + step < @tune.notes.size { @pick + step } else { none }
}

spec fn has_note(notes: [Note]) -> Bool {
  any note in notes { note.voicing is not none }
}

// Only the pick differs, and it's still the pick.
spec fn is_replaced(before: Draft, after: Draft) -> Bool {
  after.pick == before.pick
    and after.tune.notes.size == before.tune.notes.size
    and every i in 0..before.tune.notes.size {
      i == before.pick or after.tune.notes[i] == before.tune.notes[i]
    }
}

// One has been put after the pick, and is picked.
spec fn is_added(before: Draft, after: Draft) -> Bool {
  after.pick == before.pick + 1
    and after.tune.notes.size == before.tune.notes.size + 1
    and every i in 0..before.tune.notes.size {
      after.tune.notes[if i <= before.pick { i } else { i + 1 }] == before.tune.notes[i]
    }
}

// The pick has gone, and the next is picked, or else the last.
spec fn is_removed(before: Draft, after: Draft) -> Bool {
  after.pick == min(before.pick, before.tune.notes.size - 2)
    and after.tune.notes.size == before.tune.notes.size - 1
    and every i in 0..after.tune.notes.size {
      after.tune.notes[i] == before.tune.notes[if i < before.pick { i } else { i + 1 }]
    }
}

// This is none if the touch can do nothing. `drone` is the one that's chosen now.
pub fn Draft.touched(self, touch: Touch, drone: Drone) -> Draft? {
  claim if result is some(after) {
    match touch {
      :higher | :lower =>
        is_replaced(self, after) and after.picked().milliseconds == @picked().milliseconds
      :longer => is_replaced(self, after)
        and after.picked().voicing == @picked().voicing
        and after.picked().milliseconds == min(@picked().milliseconds + 50, 4000)
      :shorter => is_replaced(self, after)
        and after.picked().voicing == @picked().voicing
        and after.picked().milliseconds == max(@picked().milliseconds - 50, 30)
      :double => is_added(self, after) and after.picked() == @picked()
      :add_breath => is_added(self, after)
        and after.picked() == Note { voicing: none, milliseconds: 300 }
      :remove => is_removed(self, after)
    }
  }

  claim match touch {
    :higher | :lower => result?.picked().voicing == next_voicing(@picked(), touch == :higher, drone)
    :longer => (result is none) == (@picked().milliseconds == 4000)
    :shorter => (result is none) == (@picked().milliseconds == 30)
    :double | :add_breath => (result is none) == (@tune.notes.size == 200)
    :remove => (result is none)
      == every i in 0..@tune.notes.size { i == @pick or @tune.notes[i].voicing is none }
  }

  // No touch loses the tune's drone, or leaves a tune whose link would be damaged.
  claim if result is some(after) { after.tune.drone == @tune.drone }
  claim if result is some(after) and has_note(@tune.notes) { has_note(after.tune.notes) }

  note = @picked()
  match touch {
    :higher => @with_pick(Note { ..note, voicing: try next_voicing(note, true, drone) })
    :lower => @with_pick(Note { ..note, voicing: try next_voicing(note, false, drone) })
    :longer =>
      @with_pick(Note { ..note, milliseconds: nearest_length(note.milliseconds + length_step) })
    :shorter =>
      @with_pick(Note { ..note, milliseconds: nearest_length(note.milliseconds - length_step) })
    :double => @with_next(note)
    :add_breath => @with_next(new_breath)
    :remove => @without_pick()
  }
}

spec fn is_beyond(overtone: Int, from: Int, is_up: Bool) -> Bool {
  if is_up { overtone > from } else { overtone < from }
}

// The nearest golden number above a note, or below it.
fn next_voicing(note: Note, is_up: Bool, drone: Drone) -> Voicing? {
  claim if result is some(found) {
    note.voicing is some(from)
      and is_beyond(found.overtone, from.overtone, is_up)
      and found.shape is none
      and ear.mouth_for(found.overtone, drone) is not none
  }

  // It skips none that's in reach.
  claim every other: Overtone {
    if note.voicing is some(from)
        and is_beyond(other, from.overtone, is_up)
        and ear.mouth_for(other, drone) is not none {
      result is some(found) and not is_beyond(found.overtone, other, is_up)
    }
  }

  from = (try note.voicing).overtone
  for distance in 1..=highest_overtone - lowest_overtone {
    overtone = try Overtone.of(if is_up { from + distance } else { from - distance })
    if ear.mouth_for(overtone, drone) is not none { return Voicing { overtone } }
  }

  none
}

fn Draft.with_pick(self, note: Note) -> Draft? {
  if note == @picked() { return none }
  var notes = copy @tune.notes
  notes[@pick] = note
  Draft { tune: Tune { ..@tune, notes }, pick: @pick }
}

fn Draft.with_next(self, note: Note) -> Draft? {
  if @tune.notes.size == most_notes { return none }
  var notes = copy @tune.notes
  notes.insert(@pick + 1, note)
  Draft { tune: Tune { ..@tune, notes }, pick: @pick + 1 }
}

fn Draft.without_pick(self) -> Draft? {
  var notes = copy @tune.notes
  _ = notes.remove(@pick)
  if notes.all(note => note.is_breath()) { return none }
  pick = min(@pick, notes.size - 1)
  Draft { tune: Tune { ..@tune, notes }, pick }
}
