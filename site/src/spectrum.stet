// How loud each multiple of the drone is, and which of them is whistling. The speaker and the
// pictures are given the same Spectrum.
import ./mouth { Mouth }
import ./pitch { Centihertz, Drone, Overtone, highest_overtone, lowest_overtone }
import ./tubes

// A harmonic is the drone, which is number 1, or any of its multiples.
pub const harmonic_count = 32
pub type Harmonic = Int where 1 <= it <= harmonic_count

// Levels are in tenths of a decibel. The drone of an open mouth is near 0.
pub const decibel = 10
pub const silence = -900
pub const loudest = 300
pub type Level = Int where silence <= it <= loudest

// An overtone stands clear once it's this far above both of its neighbors.
pub const clear_margin = 8 * decibel
pub const faintest_whistle = -25 * decibel

pub data Spectrum { drone: Drone, levels: [Level; harmonic_count] }
pub data Whistle { overtone: Overtone, frequency: Centihertz }

pub fn Spectrum.of_mouth(mouth: Mouth, drone: Drone) -> Spectrum {
  claim result.drone == drone

  // A closed mouth leaves a soft drone, in which each harmonic is 10 dB under the one before.
  claim if mouth.lips == 0 {
    every i in 0..harmonic_count { result.levels[i] == max(-120 - 100 * i, -900) }
  }

  // No mouth is quieter than that hum, so none can take the drone out and leave a higher note.
  claim every i in 0..harmonic_count { result.levels[i] >= max(-120 - 100 * i, -900) }

  Spectrum.of_harmonics(mouth, drone, 1, harmonic_count)
}

// Only the overtones and their neighbors have a say in this, so the rest aren't worked out.
pub fn whistles(mouth: Mouth, drone: Drone) -> Bool {
  claim result == (Spectrum.of_mouth(mouth, drone).whistle() is not none)

  part = Spectrum.of_harmonics(mouth, drone, lowest_overtone - 1, highest_overtone + 1)

  // The two agree on every level that's looked at, and so on which overtones stand clear.
  spec whole = Spectrum.of_mouth(mouth, drone)
  prove every i in 2..20 { part.levels[i] == whole.levels[i] }
  prove every n in 4..=19 { is_clear(part.levels, n) == is_clear(whole.levels, n) }
  part.whistle() is not none
}

// The harmonics outside this range are left silent.
fn Spectrum.of_harmonics(mouth: Mouth, drone: Drone, first: Harmonic, last: Harmonic) -> Spectrum {
  claim result.drone == drone
  claim every i in first - 1..last {
    result.levels[i] == level_of(mouth, mouth.tube_widths(), drone, i + 1)
  }

  widths = mouth.tube_widths()
  var levels: [Level; harmonic_count] = [silence; harmonic_count]
  for i in first - 1..last { levels[i] = level_of(mouth, widths, drone, i + 1) }
  Spectrum { drone, levels }
}

fn level_of(mouth: Mouth, widths: [F64], drone: Drone, harmonic: Harmonic) -> Level {
  by_air = if mouth.is_closed() { silence } else { through_lips(widths, drone, F64(harmonic)) }
  max(by_air, through_cheeks(harmonic))
}

// The pressed voice of an overtone singer is bright, and loses little with each octave.
const decibels_lost_by_octave = 1.8

pub fn through_lips(widths: [F64], drone: Drone, multiple: F64) -> Level {
  gain = tubes.gain(widths, pitch.hertz(drone.centihertz) * multiple)
  decibels = 20.0 * gain.log10() - decibels_lost_by_octave * multiple.log2()
  (decibels * F64(decibel)).round().to_int_clamped(silence, loudest)
}

// A dull hum gets out through the flesh, whatever the mouth does.
fn through_cheeks(harmonic: Harmonic) -> Level {
  max((-12 - 10 * (harmonic - 1)) * decibel, silence)
}

pub fn Spectrum.level(self, harmonic: Harmonic) -> Level { @levels[harmonic - 1] }

// How far an overtone is above the louder of its neighbors.
pub fn Spectrum.margin(self, overtone: Overtone) -> Int {
  @level(overtone) - max(@level(overtone - 1), @level(overtone + 1))
}

fn Spectrum.stands_clear(self, overtone: Overtone) -> Bool {
  @margin(overtone) >= clear_margin and @level(overtone) >= faintest_whistle
}

// Overtone `n` is 8 dB above both of its neighbors, and loud enough to hear.
spec fn is_clear(levels: [Level], n: Int) -> Bool {
  2 <= n < levels.size
    and levels[n - 1] >= levels[n - 2] + 80
    and levels[n - 1] >= levels[n] + 80
    and levels[n - 1] >= -250
}

// The overtone to name. If several stand clear, it's the loudest.
pub fn Spectrum.whistle(self) -> Whistle? {
  claim if result is some(named) { is_clear(@levels, named.overtone) }
  claim if result is some(named) { named.frequency == named.overtone * @drone.centihertz }
  claim every n in 4..=19 {
    if is_clear(@levels, n) {
      result is some(named) and @levels[named.overtone - 1] >= @levels[n - 1]
    }
  }

  var best: Overtone? = none
  for overtone in lowest_overtone..=highest_overtone {
    if not @stands_clear(overtone) { continue }
    if best is some(other) and @level(other) >= @level(overtone) { continue }
    best = overtone
  }

  overtone = try best
  Whistle { overtone, frequency: @drone.times(overtone) }
}

pub proof fn closed_mouth_never_whistles(mouth: Mouth, drone: Drone) {
  require mouth.lips == 0
  claim Spectrum.of_mouth(mouth, drone).whistle() is none
}

pub proof fn closing_makes_nothing_louder(mouth: Mouth, drone: Drone, harmonic: Harmonic) {
  claim Spectrum.of_mouth(Mouth { ..mouth, lips: 0 }, drone).level(harmonic)
    <= Spectrum.of_mouth(mouth, drone).level(harmonic)
}
