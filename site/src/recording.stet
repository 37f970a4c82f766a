// Times the notes of a recording, and the breaths between them. Every time here is in milliseconds
// since Record was pressed.
import ./keys { Voicing }
import ./pitch { Drone }
import ./tune { Note, Tune, most_notes, nearest_length, shortest_note }

// A note whose length isn't settled yet. `stopped` is when the voice first stopped after it began.
pub data Sung { voicing: Voicing, began: Int, stopped: Int? = none }

spec fn limited(length: Int) -> Int { min(max(length, 30), 4000) }

// When the breath begins, if there's one between this note and another that begins at `next`.
pub fn Sung.breath_before(self, next: Int) -> Int? {
  if @stopped is some(stopped) and next - stopped >= shortest_note { stopped } else { none }
}

fn Sung.note_until(self, end: Int) -> Note {
  Note { voicing: @voicing, milliseconds: nearest_length(end - @began) }
}

// This note and any breath after it, given when the next note begins.
fn Sung.followed_at(self, next: Int) -> List<Note> {
  claim result.size >= 1 and result[0].voicing == @voicing
  claim if @stopped is some(stopped) and next - stopped >= 30 {
    result.size == 2
      and result[0].milliseconds == limited(stopped - @began)
      and result[1].voicing is none
      and result[1].milliseconds == min(next - stopped, 4000)
  } else {
    result.size == 1 and result[0].milliseconds == limited(next - @began)
  }

  stopped = @breath_before(next) else return [@note_until(next)]
  [@note_until(stopped), Note { voicing: none, milliseconds: nearest_length(next - stopped) }]
}

// A breath is written only once a note follows it. `is_full` says that a 201st has been refused.
pub type Recording {
  pub readonly earlier: List<Note> = [],
  pub readonly latest: Sung? = none,
  pub readonly is_full: Bool = false,
}
  claim @earlier.size < most_notes
  claim if @earlier.size > 0 { @earlier[0].voicing is not none and @latest is not none }

pub fn Recording.new() -> Recording { Recording {} }

pub fn Recording.is_empty(self) -> Bool { @latest is none }

pub fn Recording.begin_note(edit self, voicing: Voicing, at: Int) {
  spec ended = if old @latest is some(before) { before.followed_at(at) } else { [] }
  claim @is_full == (old @is_full or old @earlier.size + ended.size >= 200)
  claim if old @is_full {
    identical(self, old self)
  } else if @is_full {
    @earlier == old @earlier
      and old @latest is some(before)
      and @latest == Sung { ..before, stopped: before.stopped else at }
  } else {
    @earlier == old @earlier + ended and @latest == Sung { voicing, began: at }
  }

  // No note is pulled out of time, unless one of the lengths before it is at a limit.
  claim if not @is_full
      and old @latest is some(before)
      and ended.all(it => 30 < it.milliseconds < 4000) {
    @earlier.sum(it => it.milliseconds)
      == (old @earlier).sum(it => it.milliseconds) + at - before.began
  }

  if @is_full { return }
  closed: List<Note> = if @latest is some(before) { before.followed_at(at) } else { [] }
  if @earlier.size + closed.size >= most_notes {
    @stop_voice(at)
    @is_full = true
    return
  }

  @earlier.append(closed)
  @latest = Sung { voicing, began: at }
}

pub fn Recording.stop_voice(edit self, at: Int) {
  claim @earlier == old @earlier
  claim if old @latest is some(before) {
    @latest == Sung { ..before, stopped: before.stopped else at }
      and @is_full == (old @is_full or @earlier.size == 199)
  } else {
    identical(self, old self)
  }

  before = @latest else return
  @latest = Sung { ..before, stopped: before.stopped else at }
  if @earlier.size + 1 == most_notes { @is_full = true }
}

// The latest note goes on, after a stop that was too short for a breath.
pub fn Recording.carry_on(edit self) {
  claim @earlier == old @earlier and @is_full == old @is_full
  claim @latest?.voicing == (old @latest)?.voicing and @latest?.began == (old @latest)?.began

  if not @is_full and edit @latest is some(it) { it.stopped = none }
}

// The tune that's kept if the recording is finished at this time.
pub fn Recording.tune(self, drone: Drone, at: Int) -> Tune {
  claim result.drone == drone
  claim if @latest is some(last) {
    result.notes.size == @earlier.size + 1
      and result.notes[..@earlier.size] == @earlier
      and result.notes[@earlier.size].voicing == last.voicing
      and result.notes[@earlier.size].milliseconds == limited((last.stopped else at) - last.began)
  } else {
    result.notes.is_empty()
  }

  // It never starts or ends with a breath.
  claim if result.notes.size > 0 {
    result.notes[0].voicing is not none and result.notes[result.notes.size - 1].voicing is not none
  }

  last = @latest else return Tune { drone }
  Tune { notes: @earlier + [last.note_until(last.stopped else at)], drone }
}

// The tune so far, for its picture, in which a note that's still sounding takes a second.
pub fn Recording.sketch(self, drone: Drone) -> Tune { @tune(drone, (@latest?.began else 0) + 1000) }
