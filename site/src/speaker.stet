// Plays whatever the singer sings. Only this file and audio.stet touch Web Audio.
import browser
import sound
import worker
import ./audio
import ./echo
import ./singer
import ./softening { Softening }
import ./spectrum { Spectrum }
import ./synth { SampleRate, Synth }
import ./voice

pub type Percent = Int where 0 <= it <= 100

// The echo is kept well under the voice, since each note rings on beside the next.
const echo_gain = 0.35

pub var volume: Percent = 70
pub var softened_by: Softening = 0

// Squaring makes the slider's steps sound even, and the rest leaves room for the echo.
live loudness = if voice.is_on { 0.8 * (F64(@volume) / 100.0).powi(2) } else { 0.0 }

pub fn set_volume(percent: Percent) { @volume = percent }

pub fn soften(decibels: Softening) { @softened_by = decibels }

// All that the synthesizer is told.
data Order { sound: Spectrum, loudness: F64, softening: Softening }

live order = Order { sound: singer.sound, loudness: @loudness, softening: @softened_by }

task run_synth {
  run while audio.context is some(context)

  rate = SampleRate.of(F64(context.sample_rate).to_int_clamped())
    else panic("Web Audio has no other sample rates")
  var (node, kept) = await sound.keep(context, () => Synth(rate), Synth.fill)
    else return await audio.give_up_loading(context)

  node.connect(context.destination)
  add_echo(context, node, rate)
  var sent = await send_order(edit kept)
  audio.finish_loading(context)
  loop {
    await until @order != sent
    sent = await send_order(edit kept)
  }
}

// Returns the order that was sent, which may be out of date by the time that it has arrived.
fn send_order(edit kept: worker.Kept<Synth>) -> Order {
  sent = copy @order
  await kept.run((edit it) => it.aim(sent.sound, sent.loudness, sent.softening))
  sent
}

// The echo takes a moment to work out, so the voice starts without it.
action add_echo(context: AudioContext, node: AudioNode, rate: SampleRate) {
  skip if running

  ears = await work_out_echo(rate)
  bursts = context.create_buffer(2, ears[0].size, context.sample_rate)
  for ear, burst in ears { bursts.copy_to_channel(Float32Array(burst), ear) }

  room = ConvolverNode(context, buffer: bursts)
  softer = GainNode(context, gain: echo_gain)
  node.connect(room)
  room.connect(softer)
  softer.connect(context.destination)
}

// If the worker's script can't be fetched now, the next press tries again.
fn work_out_echo(rate: SampleRate) -> List<List<F32>> {
  loop {
    answer = await worker.run(() => List.filled_by(2, ear => echo.burst(rate, ear)))
    if answer is some(ears) { return ears }
    await audio.next_press()
  }
}
