// Gets the browser ready to make sound, and says when that's slow or has failed.
import browser
import ./voice

// A browser allows sound only after a press, so the first one opens a context. speaker.stet then
// loads the synthesizer into that, and reports how it went.
type Stage = closed | loading(AudioContext) | loaded(AudioContext)

var stage = Stage.closed

pub live context: AudioContext? = match @stage {
  :closed => none
  :loading(open) | :loaded(open) => open
}

// These say what to tell the player. Both hold if the last attempt failed and the next is slow.
pub var has_failed = false
pub var is_late = false

// Wakes the sound, and returns once it can be heard or has failed. `before_waiting` is called only
// if that takes time.
pub fn get_ready(before_waiting: fn()) {
  // An action runs at once until it has to wait, so if there's nothing to wait for, this has ended
  // by the next line.
  wake()
  if not wake.running { return }
  before_waiting()
  await until not wake.running
}

// Ends when the voice can be heard, or the attempt has failed.
action wake() {
  overlap if running

  if @stage is :closed and window.supports("AudioContext") { @stage = :loading(AudioContext()) }
  open = @context else {
    @has_failed = true
    return
  }

  // If the device is busy now, the next press tries again.
  if open.state != :running {
    await open.resume() catch _ {}
  }

  await until @stage is not :loading(_)
  @has_failed = open.state != :running
}

pub fn finish_loading(open: AudioContext) { @stage = :loaded(open) }

// A context remembers a script that it couldn't load, so the next press starts with a new one.
pub fn give_up_loading(open: AudioContext) {
  @has_failed = true
  await open.close() catch _ {}
  @stage = :closed
}

task wake_for_note {
  run while voice.is_performing

  wake()
}

pub fn next_press() { await Window.wait_for(["pointerup", "click", "keyup"]) }

// A phone lets sound start only as a finger lifts, and suspends it again for a call.
task wake_for_press {
  loop {
    await next_press()
    wake()
  }
}

// A browser that isn't allowing sound yet can keep `wake` waiting after a key such as Escape. Once
// the synthesizer has loaded, that's a wait only for someone who wants to hear it.
live is_awaited = wake.running and (voice.is_performing or @stage is not :loaded(_))

task time_wait {
  restart on @is_awaited

  @is_late = false
  if not @is_awaited { return }
  await sleep(300ms)
  @is_late = true
}
