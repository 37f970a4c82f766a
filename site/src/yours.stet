// Yours is the latest recording. This stores it, and offers to undo each change to it.
import storage
import widgets/toasts
import ./editor
import ./history
import ./tune { Tune }

live slot = storage.slot("tune", Tune {}, on.outside_change: editor.drop_pick())
pub live saved = @slot.value
pub live has_unsaved_work = @slot.has_failed

data Change { before: Tune, after: Tune }

live changes = history.recent<Change>(10s, on.undo: undo(value))

// Stores a new recording in place of the last.
pub fn keep(played: Tune) {
  before = @slot.change(it => replace(edit it, copy played))
  notice = "Recorded {played.sung_count().with_noun("note", "notes")}"
  if before.notes.is_empty() or before == played { return toasts.show("{notice}.") }
  @changes.add("{notice} over your last tune.", Change { before, after: played })
}

// Stores a touch-up. Returns false if another tab has changed the tune meanwhile.
pub fn revise(before: Tune, after: Tune, notice: Str) -> Bool {
  is_stored = swap(before, after)
  if is_stored { @changes.add(notice, Change { before, after }) }
  is_stored
}

fn undo(made: Change) {
  editor.drop_pick()
  _ = swap(made.after, made.before)
}

// Another tab may have stored a different tune, which is then left alone.
fn swap(expected: Tune, wanted: Tune) -> Bool {
  @slot.change(it => {
    is_expected = it == expected
    if is_expected { it = copy wanted }
    is_expected
  })
}
