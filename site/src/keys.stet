// The mouth shapes that are saved to keys.
import json { Json }
import ./ear
import ./mouth { Mouth }
import ./pitch { Drone, Overtone }
import ./spectrum { Spectrum }

// A way to sing an overtone. One that has no `shape` of its own uses the one that the ear learned.
pub data Voicing { overtone: Overtone, shape: Mouth? = none }
Voicing is Json

// Only a mouth that whistles is worth saving.
pub fn Voicing.of_mouth(shape: Mouth, drone: Drone) -> Voicing? {
  claim (result is none) == (Spectrum.of_mouth(shape, drone).whistle() is none)

  // Over the same drone, what's saved is played back exactly.
  claim if result is some(saved) { saved.mouth_over(drone) == shape }

  Voicing { overtone: try whistled_by(shape, drone), shape }
}

// A mouth rings at a frequency of its own, so over another drone it may pick a different overtone,
// or none. The learned mouth then stands in, which keeps a tune the same tune.
pub fn Voicing.mouth_over(self, drone: Drone) -> Mouth? {
  // A key never whistles any overtone but its own, whatever was saved on it.
  claim if result is some(given) {
    Spectrum.of_mouth(given, drone).whistle()?.overtone == @overtone
  }

  claim if ear.is_in_reach(@overtone, drone) { result is not none }

  if @shape is some(own) and whistled_by(own, drone) == @overtone { return own }
  ear.mouth_for(@overtone, drone)
}

fn whistled_by(shape: Mouth, drone: Drone) -> Overtone? {
  Spectrum.of_mouth(shape, drone).whistle()?.overtone
}

// The home row.
pub type Key = a | s | d | f | g | h | j | k | l

pub fn Key.letter(self) -> Text { @name.upper_ascii() }

pub data Keyboard { voicings: Map<Key, Voicing> }
Keyboard is Json

// The first seven keys have overtones 6 to 12, and the last two are left for the player's own
// finds.
pub fn Keyboard.starter() -> Keyboard {
  Keyboard { voicings: Map.of(Key.all[..7], key => (key, Voicing { overtone: 6 + Int(key) })) }
}

pub fn Keyboard.get(self, key: Key) -> Voicing? { @voicings.get(key) }

pub fn Keyboard.set(edit self, key: Key, voicing: Voicing?) {
  claim @get(key) == voicing
  claim every other: Key { other == key or @get(other) == old @get(other) }

  if voicing is some(saved) { @voicings[key] = saved } else { _ = @voicings.swap_remove(key) }
}
