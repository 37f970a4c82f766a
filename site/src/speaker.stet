// Plays whatever the singer sings. This is the only file that touches Web Audio.
import browser
import sound
import worker
import ./echo
import ./singer
import ./softening { Softening }
import ./synth { SampleRate, Synth }
import ./voice

pub type Percent = Int where 0 <= it <= 100

// The echo is kept well under the voice, since each note rings on beside the next.
const echo_gain = 0.35

pub var volume: Percent = 70
pub var softened_by: Softening = 0
pub var has_failed = false

// A browser allows sound only after a press, so this is made at the first one.
var audio: AudioContext? = none
var has_voice = false
pub live is_waking = wake.running

// A browser that isn't allowing sound yet can keep `wake` waiting after a key such as Escape. Once
// the voice has loaded, that's a wait only for someone who wants to hear it.
live is_awaited = @is_waking and (voice.is_performing or not @has_voice)
var has_waited_long = false
pub live is_late = @is_awaited and @has_waited_long

// Squaring makes the slider's steps sound even, and the rest leaves room for the echo.
live loudness = if voice.is_on { 0.8 * (F64(@volume) / 100.0).powi(2) } else { 0.0 }

pub fn set_volume(percent: Percent) { @volume = percent }

pub fn soften(decibels: Softening) { @softened_by = decibels }

// Ends when the voice can be heard, or the attempt has failed.
pub action wake() {
  overlap if running

  if @audio is none and window.supports("AudioContext") { @audio = AudioContext() }
  context = @audio else {
    @has_failed = true
    return
  }

  // If the device is busy now, the next press tries again.
  if context.state != :running {
    await context.resume() catch _ {}
  }

  await until @has_voice or @audio is none
  @has_failed = context.state != :running
}

task time_wait {
  run while @is_awaited

  @has_waited_long = false
  await sleep(300ms)
  @has_waited_long = true
}

task wake_for_note {
  run while voice.is_performing

  wake()
}

fn next_press() { await Window.wait_for(["pointerup", "click", "keyup"]) }

// A phone lets sound start only as a finger lifts, and suspends it again for a call.
task wake_for_press {
  loop {
    await next_press()
    wake()
  }
}

task follow_singer {
  run while @audio is not none

  context = @audio else return
  rate = SampleRate.of(F64(context.sample_rate).to_int_clamped())
    else panic("Web Audio has no other sample rates")
  var (node, kept) = await sound.keep(context, () => Synth(rate), Synth.fill) else {
    // A context remembers a script that it couldn't load, so the next press starts with a new one.
    @has_failed = true
    await context.close() catch _ {}
    @audio = none
    return
  }

  node.connect(context.destination)
  add_echo(context, node, rate)
  loop {
    (sent_sound, sent_loudness, sent_softening) = (copy singer.sound, @loudness, @softened_by)
    await kept.run((edit it) => it.aim(sent_sound, sent_loudness, sent_softening))
    @has_voice = true
    await until singer.sound != sent_sound
      or @loudness != sent_loudness
      or @softened_by != sent_softening
  }
}

// The echo takes a moment to work out, so the voice starts without it.
action add_echo(context: AudioContext, node: AudioNode, rate: SampleRate) {
  skip if running

  ears = await work_out_echo(rate)
  bursts = context.create_buffer(2, ears[0].size, context.sample_rate)
  for ear, burst in ears { bursts.copy_to_channel(Float32Array(burst), ear) }

  room = ConvolverNode(context, buffer: bursts)
  softer = GainNode(context, gain: echo_gain)
  node.connect(room)
  room.connect(softer)
  softer.connect(context.destination)
}

// If the worker's script can't be fetched now, the next press tries again.
fn work_out_echo(rate: SampleRate) -> List<List<F32>> {
  loop {
    answer = await worker.run(() => List.filled_by(2, ear => echo.burst(rate, ear)))
    if answer is some(ears) { return ears }
    await next_press()
  }
}
