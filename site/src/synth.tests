// These listen to the samples themselves.
import ./ear
import ./glide { Glide, Pace }

const rate = 22_000
const whistling = Mouth { reach: 570, lift: 1000, lips: 400 }

// At this rate, a cycle of A2 is exactly 200 samples.
const cycle = 200

fn render(edit synth: Synth, count: Size) -> List<F64> {
  var samples = List.filled(count, F32(0.0))
  synth.fill(edit samples)
  samples.map(sample => F64(sample))
}

// A fifth of a second of a mouth's sound, once that's steady.
fn sing(shape: Mouth, drone: Drone, softening: Softening) -> List<F64> {
  var synth = Synth(rate)
  synth.aim(Spectrum.of_mouth(shape, drone), 1.0, softening)
  _ = render(edit synth, rate / 4)
  render(edit synth, rate / 5)
}

// The height of the sine at one frequency, by a Fourier sum under a Hann window.
fn height_at(samples: [F64], hertz: F64) -> F64 {
  var across = 0.0, up = 0.0
  for i, sample in samples {
    weighted = sample * (1.0 - (tau * F64(i) / F64(samples.size)).cos())
    across += weighted * (tau * hertz * F64(i) / F64(rate)).cos()
    up += weighted * (tau * hertz * F64(i) / F64(rate)).sin()
  }

  2.0 * across.hypot(up) / F64(samples.size)
}

fn power(samples: [F64]) -> F64 { math.dot(samples, samples) }

test "with any mouth, the wave repeats at the drone's pitch, and has the drone in it" (
  shape: Mouth,
  softening: Softening,
) {
  samples = sing(shape, :a2, softening)
  for i in cycle..samples.size { expect samples[i].is_near(samples[i - cycle], 1e-5) }
  expect height_at(samples, 110.0) > 0.01
}

// The voice as it would be written with no thought for speed or for blocks. It counts the drone's
// cycles, and takes each harmonic's sine afresh.
type PlainVoice { rate: F64, cycles: F64 = 0.0, heights: List<F64> = List.filled(32, 0.0) }

fn PlainVoice.next(edit self, sound: Spectrum, loudness: F64, softening: Int) -> F64 {
  hertz = F64(sound.drone.centihertz) / 100.0
  wanted = sound.levels.map(level => 10.0.pow(F64(level) / 200.0))
  scale = loudness * min(0.2, 0.9 / math.sum(wanted))
  var sum = 0.0
  for i in 0..32 {
    multiple = F64(i + 1)
    kept = if multiple < 3.0 { 1.0 } else { 10.0.pow(-F64(softening) / 20.0) }
    target = if multiple * hertz < @rate / 2.0 { scale * wanted[i] * kept } else { 0.0 }
    @heights[i] += (target - @heights[i]) / (0.018 * @rate)
    sum += @heights[i] * (tau * multiple * @cycles).sin()
  }

  @cycles += hertz / @rate
  sum
}

data Block { shape: Mouth, drone: Drone, loudness: mouth.Amount, softening: Softening, size: u8 }

fn expect_plain_voice(blocks: [Block], sample_rate: SampleRate) {
  var synth = Synth(sample_rate), plain = PlainVoice { rate: F64(sample_rate) }
  for block in blocks {
    (sound, loudness) = (Spectrum.of_mouth(block.shape, block.drone), mouth.share(block.loudness))
    synth.aim(sound, loudness, block.softening)
    for sample in render(edit synth, block.size) {
      expect sample.is_near(plain.next(sound, loudness, block.softening), 1e-6)
    }
  }
}

test "any run of mouths and drones, in blocks of any size, gives the plain voice's samples" (
  blocks: List<Block>,
  sample_rate: SampleRate,
) {
  expect_plain_voice(blocks, sample_rate)
}

// A mouth that leaps between a whistle, a vowel and shut lips.
fn restless_mouth(milliseconds: Int, pace: Pace) -> Mouth {
  stops = [
    whistling,
    Mouth { reach: 0, lift: 0, lips: 1000 },
    Mouth { reach: 1000, lift: 1000, lips: 0 },
  ]
  leap = milliseconds / 280
  Glide { from: stops[leap % 3], to: stops[(leap + 1) % 3], pace }.after(
    Duration.from_ms(milliseconds % 280)
  )
}

// A second of that mouth, in blocks of Web Audio's usual size and some awkward ones.
fn restless_blocks(drone: Drone, sample_rate: SampleRate, pace: Pace) -> List<Block> {
  sizes: List<u8> = [128, 1, 128, 0, 37, 255]
  var blocks = List<Block>(), done = 0
  while done < sample_rate {
    size = sizes[blocks.size % sizes.size]
    blocks.push(Block {
      shape: restless_mouth(done * 1000 / sample_rate, pace),
      drone,
      loudness: 1000,
      softening: 0,
      size,
    })

    done += size
  }

  blocks
}

const common_rates: List<SampleRate> = [8000, 44_100, 48_000, 96_000]

test "a gliding mouth gives the plain voice's samples, over every drone and at each common rate" {
  sample_rate = each(common_rates)
  drone = each(Drone.all)
  expect_plain_voice(restless_blocks(drone, sample_rate, :unhurried), sample_rate)
}

// This needs no model. Every sine rises through zero as the drone's cycle begins, however loud it
// is.
test "while the mouth glides, each cycle of the drone begins on time, to within a sample" {
  (drone, hertz) =
    each((Drone.a2, 110.0), (Drone.b2, 123.47), (Drone.c3, 130.81), (Drone.d3, 146.83))
  sample_rate: SampleRate = each(44_100, 48_000, 96_000)
  var synth = Synth(sample_rate), samples = List<F64>()

  // The shortest note's glide is the fastest that the page ever makes.
  for block in restless_blocks(drone, sample_rate, each(Pace.unhurried, Pace.note(30))) {
    synth.aim(Spectrum.of_mouth(block.shape, drone), 1.0, block.softening)
    samples.append(render(edit synth, block.size))
  }

  for turn in 1..hertz.to_int_clamped() {
    at = (F64(turn * sample_rate) / hertz).round().to_int_clamped()
    expect samples[at - 1] < 0.0 < samples[at + 1]
  }
}

test "the overtone that's named is heard 8 dB above its neighbors" {
  drone = each(Drone.a2, Drone.c3, Drone.d3)
  var named = 0
  for reach in 0..=1000 by 50 {
    shape = Mouth { ..whistling, reach }
    whistle = Spectrum.of_mouth(shape, drone).whistle() else continue
    samples = sing(shape, drone, 0)
    (at, step) = (pitch.hertz(whistle.frequency), pitch.hertz(drone.centihertz))
    neighbor = max(height_at(samples, at - step), height_at(samples, at + step))
    expect 20.0 * (height_at(samples, at) / neighbor).log10() >= 7.99
    expect height_at(samples, at + step / 2.0) < height_at(samples, at) / 1000.0
    named += 1
  }

  expect named >= 5
}

test "every learned overtone is heard with the margin that's shown for it, softened or not" {
  softening: Softening = each(0, 12)
  drone = each(Drone.all)
  step = pitch.hertz(drone.centihertz)
  for overtone in pitch.overtones() {
    shape = ear.mouth_for(overtone, drone) else continue
    (samples, at) = (sing(shape, drone, softening), F64(overtone) * step)
    neighbor = max(height_at(samples, at - step), height_at(samples, at + step))
    shown = F64(Spectrum.of_mouth(shape, drone).margin(overtone)) / 10.0
    expect (20.0 * (height_at(samples, at) / neighbor).log10()).is_near(shown, 0.01)
  }
}

// A loud mouth is turned down to fit under the ceiling, so its levels alone don't settle this.
test "closing the lips never makes the voice louder" (shape: Mouth) {
  expect power(sing(Mouth { ..shape, lips: 0 }, :a2, 0)) <= power(sing(shape, :a2, 0))
}

// Once they're softened, lips that are all but shut differ from shut ones by less than a sample's
// rounding. So this adds up the sines' heights.
fn expect_no_louder_closed(shape: Mouth, drone: Drone, softening: Softening) {
  var open = Synth(rate), closed = Synth(rate)
  open.aim(Spectrum.of_mouth(shape, drone), 1.0, softening)
  closed.aim(Spectrum.of_mouth(Mouth { ..shape, lips: 0 }, drone), 1.0, softening)
  expect power(closed.targets) <= power(open.targets)
}

test "closing the lips never makes a softened voice louder" (
  shape: Mouth,
  drone: Drone,
  softening: Softening,
) {
  expect_no_louder_closed(shape, drone, softening)
}

test "closing lips that let out only a trace of ×32 doesn't make a softened voice louder" {
  expect_no_louder_closed(Mouth { reach: 20, lift: 1, lips: 4 }, :a2, 7)
}

// A search of a million mouths over each drone found that these have the least to spare.
test "even the vowels that are turned down most stay louder than closed lips, when softened" {
  (drone, reach, lift) =
    each((Drone.a2, 800, 280), (Drone.b2, 800, 160), (Drone.c3, 840, 170), (Drone.d3, 860, 130))
  vowel = Mouth { reach, lift, lips: 1000 }
  expect power(sing(Mouth { ..vowel, lips: 0 }, drone, 12)) < power(sing(vowel, drone, 12)) / 1.5
}

test "closed lips keep under a tenth of the power, and none of the whistle" {
  softening: Softening = each(0, 12)
  open = sing(whistling, :c3, softening)
  closed = sing(Mouth { ..whistling, lips: 0 }, :c3, softening)
  expect power(closed) < power(open) / 10.0
  expect height_at(closed, 1046.48) < height_at(open, 1046.48) / 1000.0
}

// How many decibels quieter a harmonic is in `after`.
fn fall(before: [F64], after: [F64], drone: Drone, harmonic: Int) -> F64 {
  hertz = F64(harmonic) * pitch.hertz(drone.centihertz)
  20.0 * (height_at(before, hertz) / height_at(after, hertz)).log10()
}

fn expect_softened(shape: Mouth, drone: Drone, softening: Softening) {
  (before, after) = (sing(shape, drone, 0), sing(shape, drone, softening))
  expect fall(before, after, drone, 1).is_near(0.0, 0.01)
  whistle = Spectrum.of_mouth(shape, drone).whistle() else return
  expect fall(before, after, drone, whistle.overtone).is_near(F64(softening), 0.01)
}

test "every learned overtone is softened by the amount that's set, and its drone by nothing" {
  drone = each(Drone.all)
  softening: Softening = each(1, 12)
  for overtone in pitch.overtones() {
    expect_softened(ear.mouth_for(overtone, drone) else continue, drone, softening)
  }
}

// Many of these are loud enough to be turned down, which mustn't depend on the setting.
test "with any mouth, softening leaves the drone as loud, and turns any whistle down" (
  shape: Mouth,
  drone: Drone,
  softening: Softening,
) {
  expect_softened(shape, drone, softening)
}

test "a move of the setting in mid-note makes no click, and has been heard within 80 ms" {
  (from, to): (Softening, Softening) = each((0, 12), (12, 0))
  sound = Spectrum.of_mouth(whistling, :c3)
  var unmoved = Synth(rate)
  unmoved.aim(sound, 1.0, from)
  _ = render(edit unmoved, rate / 4)
  var moved = copy unmoved
  moved.aim(sound, 1.0, to)

  // A jump would part the two waves by more than 0.1 within this millisecond.
  (before, after) = (render(edit unmoved, 22), render(edit moved, 22))
  for i in 0..22 { expect after[i].is_near(before[i], 0.02) }

  _ = render(edit moved, rate * 79 / 1000)
  change = fall(render(edit unmoved, rate / 20), render(edit moved, rate / 20), :c3, 8)
  expect change.is_near(F64(to - from), 0.1)
}

test "no run of sounds clips" (sounds: List<(Spectrum, Softening)>) {
  var synth = Synth(rate)
  for (sound, softening) in sounds {
    synth.aim(sound, 1.0, softening)
    expect render(edit synth, 400).all(sample => sample.abs() < 1.0)
  }
}

test "the voice starts without a click, and dies away to nothing" {
  var synth = Synth(rate)
  synth.aim(Spectrum.of_mouth(whistling, :c3), 1.0, 0)
  expect render(edit synth, 10).all(sample => sample.abs() < 0.02)
  expect render(edit synth, 2000).any(sample => sample.abs() > 0.3)
  synth.aim(Spectrum.of_mouth(whistling, :c3), 0.0, 0)
  _ = render(edit synth, rate / 2)
  expect power(render(edit synth, cycle)) == 0.0
}

test "harmonics that are too high for the sample rate are left out" {
  var synth = Synth(3000)
  synth.aim(Spectrum.of_mouth(whistling, :a2), 1.0, 0)
  expect synth.targets.count(target => target > 0.0) == 13
}
