// What a singer learns by ear: which mouth brings out which overtone.
import ./mouth { Amount, Mouth }
import ./pitch { Drone, Overtone }
import ./spectrum { Spectrum }

// Most overtones are learned with the lips this far open, so that a tune is all in the tongue.
const pursed = 400
const reach_step = 5

// The rest need other lips. A search of those is too slow for a build, so here is what it finds.
const stretches = [
  Mouth { reach: 30, lift: 1000, lips: 355 },
  Mouth { reach: 830, lift: 1000, lips: 605 },
  Mouth { reach: 840, lift: 1000, lips: 530 },
  Mouth { reach: 840, lift: 1000, lips: 580 },
  Mouth { reach: 1000, lift: 990, lips: 425 },
  Mouth { reach: 1000, lift: 990, lips: 470 },
  Mouth { reach: 1000, lift: 950, lips: 515 },
  Mouth { reach: 1000, lift: 960, lips: 580 },
]

// When the tongue is let go, it may shift this far to land on an overtone. That's 3 mm.
const settling_reach = 75

type Attempt { shape: Mouth, drone: Drone, overtone: Overtone, margin: Int }
  claim Spectrum.of_mouth(@shape, @drone).whistle()?.overtone == @overtone

// The search runs once, while the page is built.
const learned: List<Attempt> = Drone.all.flat_map(practice)

fn practice(drone: Drone) -> List<Attempt> {
  heard = slide_tongue(Mouth { reach: 0, lift: mouth.full, lips: pursed }, drone, mouth.full)
  stretched = stretches.flat_map(shape => slide_tongue(shape, drone, 0))
  pitch.overtones().filter_map(it => clearest(heard, it) else clearest(stretched, it))
}

spec fn is_slid(shape: Mouth, from: Mouth, distance: Int) -> Bool {
  shape.lift == from.lift
    and shape.lips == from.lips
    and (shape.reach - from.reach).abs() <= distance
}

// The tongue whistles at `reach`, which is a whole number of 0.2 mm steps away, within `distance`.
spec fn is_near_whistle(reach: Amount, from: Mouth, drone: Drone, distance: Int) -> Bool {
  (reach - from.reach).abs() <= distance
    and (reach - from.reach) % 5 == 0
    and Spectrum.of_mouth(Mouth { ..from, reach }, drone).whistle() is not none
}

// Tries the tongue up to `distance` each way from where it is, and keeps the mouths that whistle.
fn slide_tongue(from: Mouth, drone: Drone, distance: Amount) -> List<Attempt> {
  proved require distance % reach_step == 0
  claim every tried in result {
    tried.drone == drone
      and is_slid(tried.shape, from, distance)
      and is_near_whistle(tried.shape.reach, from, drone, distance)
  }

  claim every reach: Amount {
    if is_near_whistle(reach, from, drone, distance) {
      any tried in result { tried.shape.reach == reach }
    }
  }

  var heard = List<Attempt>()
  for shift in -distance..=distance by reach_step {
    // Nothing that the tongue has passed has been missed.
    invariant every reach: Amount {
      if reach < from.reach + shift and is_near_whistle(reach, from, drone, distance) {
        any tried in heard { tried.shape.reach == reach }
      }
    }

    shape = Mouth { ..from, reach: Amount.of(from.reach + shift) else continue }
    sound = Spectrum.of_mouth(shape, drone)
    whistle = sound.whistle() else continue
    heard.push(Attempt {
      shape,
      drone,
      overtone: whistle.overtone,
      margin: sound.margin(whistle.overtone),
    })
  }

  heard
}

fn clearest(heard: [Attempt], overtone: Overtone) -> Attempt? {
  claim if result is some(best) { heard.has(best) and best.overtone == overtone }

  heard.filter(it => it.overtone == overtone).max_by(it => it.margin)
}

// The overtones that some mouth whistles. That there are no others is only tested.
pub spec fn is_in_reach(overtone: Overtone, drone: Drone) -> Bool {
  match drone {
    :a2 => 6 <= overtone <= 17
    :b2 | :c3 => 5 <= overtone <= 19
    :d3 => 4 <= overtone <= 18
  }
}

// This is none if the overtone is out of reach over that drone.
pub fn mouth_for(overtone: Overtone, drone: Drone) -> Mouth? {
  claim if result is some(shape) {
    Spectrum.of_mouth(shape, drone).whistle()?.overtone == overtone
  }

  claim if is_in_reach(overtone, drone) { result is not none }

  learned.first_where(known => known.drone == drone and known.overtone == overtone)?.shape
}

// The clearest mouth for the overtone that's nearest to this one, or this one if none is near.
pub fn settle(shape: Mouth, drone: Drone) -> Mouth {
  // Only the tongue slides, by 3 mm at most, and only to a place where it whistles.
  claim is_slid(result, shape, 75)
  claim result == shape or Spectrum.of_mouth(result, drone).whistle() is not none

  // Letting go never loses the overtone that was found.
  claim if Spectrum.of_mouth(shape, drone).whistle() is some(found) {
    Spectrum.of_mouth(result, drone).whistle()?.overtone == found.overtone
  }

  // It does land, whenever there's an overtone within 3 mm. The figure is written out, so that a
  // shorter `settling_reach` breaks this.
  claim (Spectrum.of_mouth(result, drone).whistle() is not none)
    == any reach: Amount { is_near_whistle(reach, shape, drone, 75) }

  heard = slide_tongue(shape, drone, settling_reach)
  nearest = heard.min_by(it => (it.shape.reach - shape.reach).abs()) else return shape
  (clearest(heard, nearest.overtone) else nearest).shape
}

// Whether `settle` would end on an overtone. This is asked on every frame of a drag or a glide, so
// it looks at the nearest places first, and stops at any that whistles.
pub fn would_settle(shape: Mouth, drone: Drone) -> Bool {
  claim result == (Spectrum.of_mouth(settle(shape, drone), drone).whistle() is not none)

  for distance in 0..=settling_reach by reach_step {
    invariant every reach: Amount {
      not is_near_whistle(reach, shape, drone, distance - reach_step)
    }

    if whistles_at(shape, distance, drone) { return true }
    if distance > 0 and whistles_at(shape, -distance, drone) { return true }
  }

  false
}

fn whistles_at(from: Mouth, shift: Int, drone: Drone) -> Bool {
  reach = Amount.of(from.reach + shift) else return false
  spectrum.whistles(Mouth { ..from, reach }, drone)
}
