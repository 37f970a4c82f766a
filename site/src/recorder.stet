// Records the notes that are played, and keeps the latest recording.
import storage
import widgets/toasts
import ./history
import ./keys { Voicing }
import ./player
import ./recording { Recording }
import ./singer
import ./tune { Tune }

live slot = storage.slot("tune", Tune {})
pub live saved = @slot.value

pub var so_far: Recording? = none
var began = Clock.monotonic()

pub live is_recording = @so_far is not none
pub live has_unsaved_work = @slot.has_failed or @so_far?.is_empty() == false

pub fn start() {
  singer.leave_tune()
  @began = Clock.monotonic()
  @so_far = Recording()
}

fn elapsed() -> Int { (Clock.monotonic() - @began).ms() }

pub fn hear(voicing: Voicing) {
  now = elapsed()
  if edit @so_far is some(it) { it.begin_note(voicing, now) }
  if @so_far?.is_full == true { finish() }
}

task hear_silence {
  run while not singer.is_singing

  now = elapsed()
  if edit @so_far is some(it) { it.stop_voice(now) }
  if @so_far?.is_full == true { finish() }
}

pub fn finish() {
  played = (@so_far.take() else return).tune(singer.drone, elapsed())
  if played.notes.is_empty() {
    toasts.show("Nothing was played, so nothing was kept.")
  } else {
    keep(played)
  }
}

data Change { before: Tune, after: Tune }

live changes = history.recent<Change>(10s, on.undo: undo(value))

fn keep(played: Tune) {
  before = @slot.change(it => replace(edit it, copy played))
  player.choose(:recorded)
  notice = "Recorded {played.sung_count().with_noun("note", "notes")}"
  if before.notes.is_empty() or before == played { return toasts.show("{notice}.") }
  @changes.add("{notice} over your last tune.", Change { before, after: played })
}

// Another tab may have recorded meanwhile.
fn undo(made: Change) {
  @slot.change(it => if it == made.after { it = copy made.before })
}
