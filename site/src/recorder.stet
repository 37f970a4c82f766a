// Records the notes that are played, and keeps the latest recording.
import storage
import widgets/toasts
import ./history
import ./keys { Voicing }
import ./player
import ./singer
import ./tune { Recording, Tune }

live slot = storage.slot("tune", Tune {})
pub live saved = @slot.value

pub var recording: Recording? = none
var began = Clock.monotonic()

pub live has_unsaved_work = @slot.has_failed or @recording?.is_empty() == false

pub fn start() {
  singer.leave_tune()
  @began = Clock.monotonic()
  @recording = Recording()
}

pub fn hear(voicing: Voicing) {
  if edit @recording is some(so_far) { so_far.add(voicing, (Clock.monotonic() - @began).ms()) }
  if @recording?.is_full() == true { finish() }
}

pub fn finish() {
  played = (@recording.take() else return).tune(singer.drone)
  if played.notes.is_empty() {
    toasts.show("Nothing was played, so nothing was kept.")
  } else {
    keep(played)
  }
}

data Change { before: Tune, after: Tune }

live changes = history.recent<Change>(10s, on.undo: undo(value))

fn keep(played: Tune) {
  before = @slot.change(it => replace(edit it, copy played))
  player.choose(:recorded)
  notice = "Recorded {played.notes.size.with_noun("note", "notes")}"
  if before.notes.is_empty() or before == played { return toasts.show("{notice}.") }
  @changes.add("{notice} over your last tune.", Change { before, after: played })
}

// Another tab may have recorded meanwhile.
fn undo(made: Change) {
  @slot.change(it => if it == made.after { it = copy made.before })
}
