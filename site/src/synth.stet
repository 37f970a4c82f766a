// Turns a Spectrum into samples. There's a single clock, which turns once for each cycle of the
// drone, and harmonic n is a sine of n times its angle. A mouth only sets how loud each sine is.
import math { tau }
import ./mouth { Mouth }
import ./pitch { Drone }
import ./softening { Softening, played_level }
import ./spectrum { Spectrum, decibel, harmonic_count }

// These are the rates that Web Audio allows.
pub type SampleRate = Int where 3000 <= it <= 768_000

// A level of 0 dB is a sine of this height, unless all of them together would pass the ceiling.
const unit_height = 0.2
const ceiling = 0.9

// Each sine takes about this long to follow a change, which would otherwise click.
const smoothing_seconds = 0.018

pub type Synth {
  rate: SampleRate,
  drone: Drone = :c3,
  clock: Int = 0,
  heights: [F64; harmonic_count] = [0.0; harmonic_count],
  targets: [F64; harmonic_count] = [0.0; harmonic_count],
}
  claim 0 <= @clock < ticks_in_turn(@rate)

pub fn Synth.new(rate: SampleRate) -> Synth { Synth { rate } }

// With this many, a clock that gains n ticks at each sample turns at n hundredths of a hertz.
fn ticks_in_turn(rate: SampleRate) -> Int { rate * 100 }

// Moves toward a new sound. `loudness` goes from 0 for silence to 1.
pub fn Synth.aim(edit self, sound: Spectrum, loudness: F64, softening: Softening) {
  claim @drone == sound.drone and @clock == old @clock and @rate == old @rate
  claim identical(@heights, old @heights)

  // A sine over half of the sample rate would come out at some other, unrelated pitch.
  claim every i in 0..harmonic_count {
    if (i + 1) * sound.drone.centihertz >= @rate * 50 { identical(@targets[i], 0.0) }
  }

  // The rest are aimed at their played levels, on a scale that softening has no say in.
  claim every i in 0..harmonic_count {
    if (i + 1) * sound.drone.centihertz < @rate * 50 {
      identical(
        @targets[i],
        loudness * height_of_unit(sound) * amplitude(played_level(sound, i + 1, softening)),
      )
    }
  }

  @drone = sound.drone
  scale = loudness * height_of_unit(sound)
  for i in 0..harmonic_count {
    level = played_level(sound, i + 1, softening)
    can_be_played = 2 * (i + 1) * @drone.centihertz < ticks_in_turn(@rate)
    @targets[i] = if can_be_played { scale * amplitude(level) } else { 0.0 }
  }
}

// This goes by the levels before they're softened, or the drone would swell into the room left.
fn height_of_unit(sound: Spectrum) -> F64 {
  min(unit_height, ceiling / math.sum_of(sound.levels, amplitude))
}

fn amplitude(level: Int) -> F64 { 10.0.pow(F64(level) / F64(20 * decibel)) }

// No setting makes the drone any louder or softer, even in a mouth that has to be turned down.
pub proof fn softening_never_moves_drone(
  synth: Synth,
  sound: Spectrum,
  loudness: F64,
  softening: Softening,
) {
  claim identical(
    drone_height(synth, sound, loudness, softening),
    drone_height(synth, sound, loudness, 0),
  )
}

fn drone_height(start: Synth, sound: Spectrum, loudness: F64, softening: Softening) -> F64 {
  var synth = copy start
  synth.aim(sound, loudness, softening)
  synth.targets[0]
}

// The height of harmonic `i + 1`, once it has followed its target for this many samples.
spec fn height_after(start: Synth, i: Int, samples: Int) -> F64 {
  require 0 <= i < harmonic_count

  if samples <= 0 { return start.heights[i] }
  approach(
    height_after(start, i, samples - 1),
    start.targets[i],
    1.0 / (smoothing_seconds * F64(start.rate)),
  )
}

// sin na. That this recurrence gives a sine is trigonometry, and is only tested.
spec fn sine_of_multiple(n: Int, angle: F64) -> F64 {
  if n <= 0 { return 0.0 }
  if n == 1 { return angle.sin() }
  2.0 * angle.cos() * sine_of_multiple(n - 1, angle) - sine_of_multiple(n - 2, angle)
}

// The first `count` harmonics, added up. The heights scale them, and have no say in their angles.
spec fn sum_of_sines(start: Synth, samples: Int, angle: F64, count: Int) -> F64 {
  require count <= harmonic_count

  if count <= 0 { return 0.0 }
  sum_of_sines(start, samples, angle, count - 1)
    + height_after(start, count - 1, samples) * sine_of_multiple(count, angle)
}

// Sample `i` is made of whole multiples of one angle, which turns at the drone's rate.
spec fn sample_due(start: Synth, i: Size) -> F32 {
  ticks = (start.clock + i * start.drone.centihertz) % (start.rate * 100)
  F32(sum_of_sines(start, i + 1, tau * F64(ticks) / F64(start.rate * 100), harmonic_count))
}

spec fn has_followed(start: Synth, now: Synth, samples: Int) -> Bool {
  now.rate == start.rate
    and identical(now.targets, start.targets)
    and every i in 0..harmonic_count { identical(now.heights[i], height_after(start, i, samples)) }
}

pub fn Synth.fill(edit self, edit samples: [F32]) {
  claim every i in 0..samples.size { identical(samples[i], sample_due(old self, i)) }

  // The next block takes up just where this one stops.
  claim @drone == old @drone and @rate == old @rate
  claim @clock == (old @clock + samples.size * @drone.centihertz) % (@rate * 100)
  claim has_followed(old self, self, samples.size)

  for i in 0..samples.size {
    // The heights have taken one step for each sample so far.
    invariant has_followed(old self, self, i)

    proof carries_on(
      old self,
      self,
      i,
      tau * F64(@clock_after(i)) / F64(@rate * 100),
      harmonic_count,
    )
    samples[i] = F32(@sample_at(@clock_after(i)))
  }

  @clock = @clock_after(samples.size)
}

// The first sample from here is the next one from the start.
proof fn carries_on(start: Synth, now: Synth, samples: Size, angle: F64, count: Int) {
  require has_followed(start, now, samples) and count <= harmonic_count
  claim identical(
    sum_of_sines(now, 1, angle, count),
    sum_of_sines(start, samples + 1, angle, count),
  )

  if count > 0 { carries_on(start, now, samples, angle, count - 1) }
}

fn Synth.clock_after(self, samples: Size) -> Int {
  (@clock + samples * @drone.centihertz) % ticks_in_turn(@rate)
}

fn Synth.sample_at(edit self, ticks: Int) -> F64 {
  claim @rate == old @rate and @drone == old @drone and @clock == old @clock
  claim identical(@targets, old @targets)
  claim every i in 0..harmonic_count { identical(@heights[i], height_after(old self, i, 1)) }
  claim identical(
    result,
    sum_of_sines(old self, 1, tau * F64(ticks) / F64(@rate * 100), harmonic_count),
  )

  angle = tau * F64(ticks) / F64(ticks_in_turn(@rate))
  pull = 1.0 / (smoothing_seconds * F64(@rate))

  // Each sine follows from the two below it, as sin (n + 1)a = 2 cos a sin na - sin (n - 1)a.
  twice_cosine = 2.0 * angle.cos()
  var below = 0.0, sine = angle.sin(), sum = 0.0
  for i in 0..harmonic_count {
    invariant identical(below, sine_of_multiple(i, angle))
    invariant identical(sine, sine_of_multiple(i + 1, angle))
    invariant identical(sum, sum_of_sines(old self, 1, angle, i))

    @heights[i] = approach(@heights[i], @targets[i], pull)
    sum += @heights[i] * sine
    (below, sine) = (sine, twice_cosine * sine - below)
  }

  sum
}

// The last step is a jump, since numbers that dwindle forever become very slow to multiply.
fn approach(height: F64, target: F64, pull: F64) -> F64 {
  if height.is_near(target, 1e-9) { target } else { height + (target - height) * pull }
}

// Whichever mouth is sung through, and however it's softened, the drone gets through the same
// cycles in the same time.
pub proof fn mouth_never_bends_drone(
  synth: Synth,
  drone: Drone,
  one: (Mouth, Softening),
  other: (Mouth, Softening),
  block: List<F32>,
) {
  claim clock_after_singing(synth, drone, one, block)
    == clock_after_singing(synth, drone, other, block)
}

fn clock_after_singing(
  start: Synth,
  drone: Drone,
  way: (Mouth, Softening),
  block: List<F32>,
) -> Int {
  (shape, softening) = way
  var synth = copy start, samples = copy block
  synth.aim(Spectrum.of_mouth(shape, drone), 1.0, softening)
  synth.fill(edit samples)
  synth.clock
}
