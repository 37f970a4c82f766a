// Plays whatever the singer sings. This is the only file that touches Web Audio.
import browser
import random
import sound
import ./singer
import ./synth { SampleRate, Synth }

pub type Percent = Int where 0 <= it <= 100

const echo_seconds = 1.8

// The echo is kept well under the voice, since it makes some overtones a little louder than others.
const echo_gain = 0.35

pub var volume: Percent = 70
pub var has_failed = false

// A browser allows sound only after a press, so this is made at the first one.
var audio: AudioContext? = none

// Squaring makes the slider's steps sound even, and the rest leaves room for the echo.
live loudness = if singer.is_singing { 0.8 * (F64(@volume) / 100.0).powi(2) } else { 0.0 }

pub fn set_volume(percent: Percent) { @volume = percent }

action wake() {
  overlap if running

  if @audio is none and window.supports("AudioContext") { @audio = AudioContext() }
  context = @audio else {
    @has_failed = true
    return
  }

  // If the device is busy now, the next press tries again.
  if context.state != :running {
    await context.resume() catch _ {}
  }
}

task wake_for_note {
  run while singer.is_singing

  wake()
}

// A phone lets sound start only as a finger lifts, and suspends it again for a call.
task wake_for_press {
  loop {
    await Window.wait_for(["pointerup", "click"])
    wake()
  }
}

task follow_singer {
  run while @audio is not none

  context = @audio else return
  rate = SampleRate.of(F64(context.sample_rate).to_int_clamped())
    else panic("Web Audio has no other sample rates")
  var (voice, kept) = await sound.keep(context, () => Synth(rate), Synth.fill) else {
    @has_failed = true
    return
  }

  voice.connect(context.destination)
  add_echo(context, voice)
  loop {
    (sent_sound, sent_loudness) = (copy singer.sound, @loudness)
    await kept.run((edit it) => it.aim(sent_sound, sent_loudness))
    await until singer.sound != sent_sound or @loudness != sent_loudness
  }
}

// A room's echo is close to a burst of noise that dies away, with different noise for each ear.
fn add_echo(context: AudioContext, voice: AudioNode) {
  size = (F64(context.sample_rate) * echo_seconds).to_int_clamped()
  room = context.create_buffer(2, size, context.sample_rate)
  var noise = random.new(1)
  for ear in 0..2 {
    var burst = List<F32>()
    for i in 0..size {
      burst.push(F32((noise.float() - 0.5) * (-7.0 * F64(i) / F64(size)).exp()))
    }

    room.copy_to_channel(Float32Array(burst), ear)
  }

  echo = ConvolverNode(context, buffer: room)
  softer = GainNode(context, gain: echo_gain)
  voice.connect(echo)
  echo.connect(softer)
  softer.connect(context.destination)
}
