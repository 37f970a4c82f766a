// The shape of the airway, as a chain of short tubes. Lengths are in millimeters, and `along` is a
// distance from the vocal folds toward the lips.
import json { Json }
import ./curves { ease, mix }

pub const tube_count = 44
pub const tube_length = 4.0
pub const length: F64 = F64(tube_count) * tube_length
pub const teeth_along = 160.0
const widest_lips = 16.0

// The crest of the tongue slides between these two places.
pub const crest_back = 100.0
pub const crest_front = 140.0

// The tongue slopes away for this far on each side of its crest.
const tongue_back_slope = 60.0
pub const tongue_front_slope = 22.0

// A tongue that's pressed to the roof still leaves a groove, so only the lips can stop the air.
const groove = 2.4

pub const full = 1000
pub type Amount = Int where 0 <= it <= full

// `reach` is how far forward the tongue is, `lift` is how high, and `lips` is how far they're open.
pub data Mouth { reach: Amount, lift: Amount, lips: Amount }
Mouth is Json

pub fn Mouth.is_closed(self) -> Bool { @lips == 0 }

pub fn Mouth.lip_gap(self) -> F64 { widest_lips * share(@lips) }

pub fn Mouth.crest_along(self) -> F64 { mix(crest_back, crest_front, share(@reach)) }

// The width of each tube, from the vocal folds to the lips.
pub fn Mouth.tube_widths(self) -> List<F64> {
  List.filled_by(tube_count, tube => @width_at(tube_middle(tube)))
}

pub fn tube_middle(tube: Int) -> F64 { (F64(tube) + 0.5) * tube_length }

pub fn Mouth.width_at(self, along: F64) -> F64 {
  over_tongue = mix(bare_width(along), groove, @tongue_height(along))
  mix(over_tongue, @lip_gap(), lip_share(along))
}

// How much of the way to the roof the tongue comes. Even a lowered tongue takes up some room.
fn Mouth.tongue_height(self, along: F64) -> F64 {
  past_crest = along - @crest_along()
  slope = if past_crest < 0.0 { tongue_back_slope } else { tongue_front_slope }
  ease(1.0 - past_crest.abs() / slope) * mix(0.3, 1.0, share(@lift))
}

// The airway with no tongue in it: a narrow larynx, the throat, and a dome that tapers to the
// teeth.
pub fn bare_width(along: F64) -> F64 {
  throat = mix(9.0, 18.0, ease((along - 8.0) / 28.0))
  dome = mix(throat, 25.0, ease((along - 80.0) / 35.0))
  mix(dome, 11.0, ease((along - 122.0) / 46.0))
}

// This is 0 behind the teeth, and 1 between the lips.
pub fn lip_share(along: F64) -> F64 { ease((along - teeth_along) / 6.0) }

pub fn share(amount: Amount) -> F64 { F64(amount) / F64(full) }

// The Amount that's nearest to a share, which may be outside 0 to 1.
pub fn nearest_amount(part: F64) -> Amount { (part * F64(full)).round().to_int_clamped(0, full) }
