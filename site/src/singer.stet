// The singer's state: the shape of the mouth, and what's moving it.
import ./anatomy { Part, Point }
import ./mouth { Mouth }
import ./pitch { Drone }
import ./spectrum { Spectrum }

// `offset` goes from the pointer to the part's handle, so that nothing jumps when it's taken.
pub data Grip { pointer: Int, part: Part, offset: Point }

// One thing at a time moves the mouth, and the latest to ask takes it over.
pub type Lead = nobody | hand(Grip)

pub var shape = Mouth { reach: 570, lift: 1000, lips: 400 }
pub var lead = Lead.nobody
pub var drone = Drone.c3

pub live sound = Spectrum.of_mouth(@shape, @drone)
pub live whistle = @sound.whistle()

pub fn set_shape(to: Mouth) {
  @lead = :nobody
  @shape = to
}

pub fn grab(pointer: Int, at: Point) {
  part = anatomy.part_at(at)
  @lead = :hand(Grip { pointer, part, offset: anatomy.handle(@shape, part) - at })
}

pub fn drag(pointer: Int, to: Point) {
  grip = grip_of(pointer) else return
  @shape = anatomy.pull(@shape, grip.part, to + grip.offset)
}

pub fn let_go(pointer: Int) {
  if grip_of(pointer) is none { return }
  @lead = :nobody
}

fn grip_of(pointer: Int) -> Grip? {
  if @lead is :hand(grip) and grip.pointer == pointer { grip } else { none }
}
