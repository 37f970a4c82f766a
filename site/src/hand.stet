// Shaping the mouth by hand, by dragging its picture or by the sliders.
import ./anatomy { Part, Point }
import ./mouth { Mouth }
import ./singer
import ./voice

// `offset` goes from the pointer to the part's handle, so that nothing jumps when it's taken.
pub data Grip { pointer: Int, part: Part, offset: Point }

pub fn slide(to: Mouth) {
  voice.rest()
  singer.set_shape(to, :takes_hold)
}

pub fn grab(pointer: Int, at: Point) {
  part = anatomy.part_at(at)
  voice.follow_hand(Grip { pointer, part, offset: anatomy.handle(singer.shape, part) - at })
  singer.set_shape(singer.shape, :takes_hold)
}

pub fn drag(pointer: Int, to: Point) {
  grip = grip_of(pointer) else return
  singer.set_shape(anatomy.pull(singer.shape, grip.part, to + grip.offset), :drags)
}

pub fn let_go(pointer: Int) {
  grip = grip_of(pointer) else return
  if grip.part == :tongue { singer.settle() }
  voice.rest()
}

fn grip_of(pointer: Int) -> Grip? {
  if voice.lead is :hand(grip) and grip.pointer == pointer { grip } else { none }
}
