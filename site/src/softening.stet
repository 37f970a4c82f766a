// Softens the whistle on its way to the speakers. What's named, drawn and recorded goes by the
// Spectrum itself, which this never changes.
import ./pitch { lowest_overtone }
import ./spectrum { Harmonic, Spectrum, decibel }

// In whole decibels.
pub const most = 12
pub type Softening = Int where 0 <= it <= most

// A whistle that was turned down alone would sink under its neighbors, and flare up whenever a
// glide lost its name. So all that's above the drone and its octave is turned down together.
const first_softened = lowest_overtone - 1

// The level at which a harmonic is played. It can be under a Spectrum's faintest.
pub fn played_level(sound: Spectrum, harmonic: Harmonic, softening: Softening) -> Int {
  claim if softening == 0 or harmonic <= 2 { result == sound.levels[harmonic - 1] }
  claim if harmonic >= 3 { result == sound.levels[harmonic - 1] - 10 * softening }

  level = sound.level(harmonic)
  if harmonic < first_softened { level } else { level - softening * decibel }
}

// At any setting, the overtone that's named is played as far above each neighbor as it was at 0.
pub proof fn whistle_stays_clear(sound: Spectrum, softening: Softening) {
  claim if sound.whistle() is some(named) {
    every neighbor in [named.overtone - 1, named.overtone + 1] {
      margin =
        played_level(sound, named.overtone, softening) - played_level(sound, neighbor, softening)
      margin >= 80 and margin == sound.level(named.overtone) - sound.level(neighbor)
    }
  }
}
