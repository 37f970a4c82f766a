// Records the notes that are played, and keeps the latest recording.
import storage
import widgets/toasts
import ./editor
import ./history
import ./keys { Voicing }
import ./listener { Event, Listener, Move }
import ./player
import ./singer
import ./tune { Tune }
import ./voice

live slot = storage.slot("tune", Tune {}, on.outside_change: editor.drop_pick())
pub live saved = @slot.value

var listening: Listener? = none
var began = Clock.monotonic()

pub live so_far = @listening?.recording
pub live is_recording = @listening is not none
pub live has_unsaved_work = @slot.has_failed or @so_far?.is_empty() == false

pub fn start() {
  voice.leave_tune()
  editor.drop_pick()
  @began = Clock.monotonic()
  @listening = Listener()
  if voice.lead is :hand(_) { hear_move(:takes_hold) }
}

fn elapsed() -> Int { (Clock.monotonic() - @began).ms() }

pub fn hear(event: Event) {
  now = elapsed()
  if edit @listening is some(it) { it.hear(event, now) }
  if @so_far?.is_full == true { finish() }
}

// A glide can go on after Escape has stopped the voice, and nobody hears that.
pub fn hear_move(how: Move) {
  if not (@is_recording and voice.is_on) { return }
  named = singer.whistle.map(it => Voicing { overtone: it.overtone, shape: singer.shape })
  hear(:move(how, named))
}

task hear_silence {
  run while not voice.is_on

  hear(:silence)
}

// A hand that keeps still sends no events, but its note has to be shown, and may fill the
// recording.
task hear_stillness {
  restart on @listening?.due()

  while @listening?.due() is some(due) {
    await sleep(Duration.from_ms(due - elapsed()))
    hear(:stillness)
  }
}

pub fn finish() {
  played = (@listening.take() else return).finish(singer.drone, elapsed())
  if played.notes.is_empty() {
    toasts.show("Nothing was played, so nothing was kept.")
  } else {
    keep(played)
  }
}

data Change { before: Tune, after: Tune }

live changes = history.recent<Change>(10s, on.undo: undo(value))

fn keep(played: Tune) {
  before = @slot.change(it => replace(edit it, copy played))
  player.choose(:recorded)
  notice = "Recorded {played.sung_count().with_noun("note", "notes")}"
  if before.notes.is_empty() or before == played { return toasts.show("{notice}.") }
  @changes.add("{notice} over your last tune.", Change { before, after: played })
}

// Stores a touch-up. Returns false if another tab has changed the tune meanwhile.
pub fn revise(before: Tune, after: Tune, notice: Str) -> Bool {
  is_stored = swap(before, after)
  if is_stored { @changes.add(notice, Change { before, after }) }
  is_stored
}

fn undo(made: Change) {
  editor.drop_pick()
  _ = swap(made.after, made.before)
}

// Another tab may have stored a different tune, which is then left alone.
fn swap(expected: Tune, wanted: Tune) -> Bool {
  @slot.change(it => {
    is_expected = it == expected
    if is_expected { it = copy wanted }
    is_expected
  })
}
