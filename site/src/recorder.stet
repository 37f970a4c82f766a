// Listens to a recording that's under way, and hands it to yours.stet once it's finished.
import widgets/toasts
import ./editor
import ./keys { Voicing }
import ./listener { Event, Listener, Move }
import ./player
import ./singer
import ./voice
import ./yours

var listening: Listener? = none
var began = Clock.monotonic()

pub live recording = @listening?.recording
pub live is_recording = @listening is not none
pub live has_unsaved_work = @recording?.is_empty() == false

pub fn start() {
  voice.leave_tune()
  editor.drop_pick()
  @began = Clock.monotonic()
  @listening = Listener()
  if voice.lead is :hand(_) { hear_move(:takes_hold) }
}

fn elapsed() -> Int { (Clock.monotonic() - @began).ms() }

pub fn hear(event: Event) {
  now = elapsed()
  if edit @listening is some(it) { it.hear(event, now) }
  if @recording?.is_full == true { finish() }
}

// A glide can go on after Escape has stopped the voice, and nobody hears that.
pub fn hear_move(how: Move) {
  if not (@is_recording and voice.is_on) { return }
  named = singer.whistle.map(it => Voicing { overtone: it.overtone, shape: singer.shape })
  hear(:move(how, named))
}

task hear_silence {
  run while not voice.is_on

  hear(:silence)
}

// A hand that keeps still sends no events, but its note has to be shown, and may fill the
// recording.
task hear_stillness {
  restart on @listening?.due()

  while @listening?.due() is some(due) {
    await sleep(Duration.from_ms(due - elapsed()))
    hear(:stillness)
  }
}

pub fn finish() {
  played = (@listening.take() else return).finish(singer.drone, elapsed())
  if played.notes.is_empty() {
    toasts.show("Nothing was played, so nothing was kept.")
  } else {
    yours.keep(played)
    player.choose(:recorded)
  }
}
