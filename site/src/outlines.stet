// The SVG paths of the parts of the head that move. The walls of the airway are traced from the
// widths that the sound is worked out from.
import ./anatomy { Point, floor_out, place, roof_out }
import ./curves
import ./mouth { Mouth }

const tongue_root_along = 36.0

// The seam that's left between one tube and the next.
const seam = 0.9

fn through(points: [Point]) -> Text {
  points.map(point => "{point.x.round_to(2)},{point.y.round_to(2)}").join(" ")
}

// A wall of the airway, between two distances along it.
fn wall(from: F64, to: F64, out: fn(F64) -> F64) -> Text {
  steps = 70
  through(List.filled_by(steps + 1, step => {
    along = curves.mix(from, to, F64(step) / F64(steps))
    place(along, out(along))
  }))
}

pub fn tube(shape: Mouth, index: Int) -> Text {
  middle = mouth.tube_middle(index)
  half = (mouth.tube_length - seam) / 2.0
  (near, far) = (middle - half, middle + half)
  (roof, floor) = (roof_out(shape, middle), floor_out(shape, middle))
  through([place(near, roof), place(far, roof), place(far, floor), place(near, floor)])
}

pub fn roof(shape: Mouth) -> Text {
  "M 35.5,140 L {wall(0.0, mouth.length - 4.0, along => roof_out(shape, along))}"
}

// The roof of the mouth, and then the nose, the brow and the back of the head.
pub fn skull(shape: Mouth) -> Text {
  "{roof(shape)} L 138,{15.0 - shape.lip_gap() / 2.0} Q 134.5,5 136,0"
    + " C 139,-4 153,-3 152,-13 C 151,-20 138,-32 133,-44 C 131,-50 136,-54 135,-70"
    + " H -30 V 140 Z"
}

// The floor of the mouth, and then the chin and the front of the neck.
pub fn jaw(shape: Mouth) -> Text {
  drop = shape.lip_gap() / 2.0
  "M 44.5,140 L {wall(0.0, mouth.length - 4.0, along => floor_out(shape, along))}"
    + " L 136,{34.0 + drop} c -1,4 -6,6 -5,11 c 1,6 5,11 2,19"
    + " C 128,{76.0 + drop} 104,76 88,80 C 76,83 71,92 71,101 C 71,106 74,109 72,114"
    + " C 69,120 67,126 67,140 Z"
}

// The root of the muscle shifts a little with the crest.
fn root_x(shape: Mouth) -> F64 { curves.mix(88.0, 106.0, mouth.share(shape.reach)) }

pub fn tongue(shape: Mouth) -> Text {
  tip_along = min(shape.crest_along() + mouth.tongue_front_slope - 2.0, mouth.teeth_along - 3.0)
  tip = place(tip_along, floor_out(shape, tip_along))
  chin_x = root_x(shape) + 5.0
  "M {wall(tongue_root_along, tip_along, along => floor_out(shape, along))}"
    + " C {tip.x + 5.0},{tip.y + 4.0} {chin_x},46 {chin_x},56 C {chin_x},68 84,70 70,77 C 60,82 50,90 49,82 Z"
}

// The muscle fans out from the chin. Its fibers follow the crest, which shows the tongue moving.
pub fn tongue_fibers(shape: Mouth) -> Text {
  fibers = List.filled_by(8, i => {
    along = curves.mix(tongue_root_along + 10.0, shape.crest_along() + 10.0, F64(i) / 7.0)
    "M {root_x(shape)},58 Q 80,56 {through([place(along, floor_out(shape, along) - 4.0)])}"
  })

  fibers.join(" ")
}
