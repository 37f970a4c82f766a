// Where the airway lies in the picture of the head, in millimeters, with y pointing down. It runs
// up the throat, bends through a quarter circle, and goes forward to the lips on the right.
import math { pi }
import ./curves { mix }
import ./mouth { Mouth, bare_width, crest_back, crest_front, lip_share, nearest_amount }

pub data Point { x: F64, y: F64 }
pub Point is vector

const pivot = Point { x: 76.0, y: 60.0 }
const radius = 36.0
const bend_start = 58.0
const bend_end: F64 = bend_start + radius * pi / 2.0

// The tongue's handle is this far under its crest, and the lips' is this far under the lower lip.
const tongue_handle_depth = 8.0
const lip_handle_depth = 6.5

// The point that's `along` the airway, and `out` from its middle toward the roof.
pub fn place(along: F64, out: F64) -> Point {
  angle = (along.clamp(bend_start, bend_end) - bend_start) / radius
  on_bend = pivot - Point { x: angle.cos(), y: angle.sin() } * (radius + out)
  on_bend + Point { x: max(along - bend_end, 0.0), y: max(bend_start - along, 0.0) }
}

// This undoes `place`.
fn locate(point: Point) -> (F64, F64) {
  back = pivot - point
  if back.x <= 0.0 { return (bend_end - back.x, back.y - radius) }
  if back.y <= 0.0 { return (bend_start + back.y, back.x - radius) }
  (bend_start + back.y.atan2(back.x) * radius, back.x.hypot(back.y) - radius)
}

// The roof never moves, apart from the upper lip.
pub fn roof_out(shape: Mouth, along: F64) -> F64 {
  mix(bare_width(along), shape.lip_gap(), lip_share(along)) / 2.0
}

pub fn floor_out(shape: Mouth, along: F64) -> F64 { roof_out(shape, along) - shape.width_at(along) }

pub type Part = tongue | lips

// The part that a press at this point takes hold of. The teeth divide the picture between them.
pub fn part_at(point: Point) -> Part {
  if point.x < place(mouth.teeth_along, 0.0).x { :tongue } else { :lips }
}

pub fn handle(shape: Mouth, part: Part) -> Point {
  (along, depth) = match part {
    :tongue => (shape.crest_along(), tongue_handle_depth)
    :lips => (mouth.length - 5.0, lip_handle_depth)
  }

  place(along, floor_out(shape, along) - depth)
}

// The mouth in which a part's handle has followed the pointer to `target`, as far as it can.
pub fn pull(shape: Mouth, part: Part, target: Point) -> Mouth {
  (along, _) = locate(target)
  match part {
    :tongue => {
      slid = Mouth {
        ..shape,
        reach: nearest_amount((along - crest_back) / (crest_front - crest_back)),
      }

      (lowered, lifted) = (Mouth { ..slid, lift: 0 }, Mouth { ..slid, lift: mouth.full })
      Mouth { ..slid, lift: amount_between(handle(lowered, part), handle(lifted, part), target) }
    }
    :lips => {
      (closed, open) = (Mouth { ..shape, lips: 0 }, Mouth { ..shape, lips: mouth.full })
      Mouth { ..shape, lips: amount_between(handle(closed, part), handle(open, part), target) }
    }
  }
}

// How far `target` has come from one point to another, measured across the airway.
fn amount_between(from: Point, to: Point, target: Point) -> mouth.Amount {
  nearest_amount((locate(target).1 - locate(from).1) / (locate(to).1 - locate(from).1))
}
