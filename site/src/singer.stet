// The singer's state: the shape of the mouth, what's moving it, and whether the voice is on.
import ./anatomy { Part, Point }
import ./ear
import ./glide { Glide, Pace }
import ./keys { Voicing }
import ./listener { Move }
import ./mouth { Mouth }
import ./pitch { Drone, Overtone }
import ./player
import ./recorder
import ./spectrum { Spectrum }

// `offset` goes from the pointer to the part's handle, so that nothing jumps when it's taken.
pub data Grip { pointer: Int, part: Part, offset: Point }

// One thing at a time moves the mouth, and the latest to ask takes it over.
pub type Lead = nobody | hand(Grip) | keys | tune

const opening = Voicing { overtone: 8, shape: Mouth { reach: 570, lift: 1000, lips: 400 } }

pub var drone: Drone = player.linked?.drone else :c3
pub var shape = opening.mouth_over(@drone) else panic("×8 is in reach over every drone")
pub var lead = Lead.nobody
pub var is_holding_drone = false

// A tune stops the voice in a breath, and whenever else it has no note to sing.
var has_breathed = false
live is_in_breath = @lead == :tune and @has_breathed

// The note that the mouth last set out for, until it's moved by hand. In mid-glide, the mouth
// itself may be whistling any other.
pub var aim: Voicing? = none

// Where the latest glide was going, and whether it has lost the overtone that it set out from.
var destination: Mouth = @shape
var is_brushing = false

pub live sound = Spectrum.of_mouth(@shape, @drone)
pub live whistle = @sound.whistle()

pub live is_singing =
  @is_holding_drone or (@lead != :nobody and not @is_in_breath) or linger.running

// A tune may be under way while the voice is off.
pub live is_performing = @is_singing or @lead == :tune

// The voice carries on for a moment after it's let go, which joins one note to the next.
action linger() {
  restart if running

  await sleep(700ms)
}

pub fn rest() {
  @lead = :nobody
  linger()
}

pub fn follow_keys() { @lead = :keys }

// A voice that's off stays off until the tune sings a note.
pub fn follow_tune() {
  @has_breathed = not @is_singing
  @lead = :tune
}

pub fn breathe() {
  @has_breathed = true
  linger.stop()
}

// In a breath, there's no voice to linger.
pub fn leave_tune() {
  if @is_in_breath { @lead = :nobody } else if @lead == :tune { rest() }
}

pub fn hush() {
  @lead = :nobody
  @is_holding_drone = false
  linger.stop()
}

// Nobody wants to hunt through their tabs for the one that's droning.
task hush_when_hidden {
  loop {
    await Window.wait_for(["visibilitychange"])
    if not Window.is_visible() { hush() }
  }
}

pub fn toggle_drone() { @is_holding_drone = not @is_holding_drone }

// The tongue moves with the drone, so that the whistle stays on the same overtone if it can.
pub fn set_drone(to: Drone) {
  if @aim is none and @lead is not :hand(_) { @aim = Voicing.of_mouth(@shape, @drone) }
  if not @is_in_breath { linger() }
  if to == @drone { return }
  @drone = to
  recorder.hear_move(:drifts)
  if @aim is some(voicing) { refit(voicing) }
}

// What the old mouth whistles over a new drone is only brushed, on the way back to the note.
fn refit(voicing: Voicing) {
  if voicing.mouth_over(@drone) is some(to) { glide_to(to, :unhurried, :drifts) }
  @aim = voicing
  @is_brushing = glide_to.running
}

// Keeps a tune on a note that has already begun, or goes back to it, with no flick.
pub fn sustain(voicing: Voicing) {
  if @aim != voicing { refit(voicing) }
  @has_breathed = false
}

pub fn set_shape(to: Mouth) {
  rest()
  drop_aim()
  move_mouth(to, :takes_hold)
}

fn move_mouth(to: Mouth, how: Move) {
  @shape = to
  recorder.hear_move(how)
}

fn drop_aim() {
  glide_to.stop()
  @is_brushing = false
  @aim = none
}

action glide_to(to: Mouth, pace: Pace, how: Move) {
  restart if running

  move = Glide { from: @shape, to, pace }
  (start, first) = (Clock.monotonic(), @whistle?.overtone)
  @destination = to
  while @shape != to {
    _ = await Window.next_frame()
    move_mouth(move.after(Clock.monotonic() - start), how)
    if @whistle?.overtone != first { @is_brushing = true }
  }

  @is_brushing = false
}

// Whether the voice is sounding this overtone or gliding to it, and not merely brushing it.
fn is_on(overtone: Overtone) -> Bool {
  is_there = @whistle?.overtone == overtone and not @is_brushing
  is_bound = glide_to.running and Voicing.of_mouth(@destination, @drone)?.overtone == overtone
  @is_singing and (is_there or is_bound)
}

// Returns false, and changes nothing, if the overtone is out of reach over this drone.
pub fn sing(voicing: Voicing, pace: Pace) -> Bool {
  to = voicing.mouth_over(@drone) else return false
  if is_on(voicing.overtone) { @shape = glide.flicked(@shape, to) }
  glide_to(to, pace, :drifts)
  @aim = voicing
  @has_breathed = false
  recorder.hear(:press(voicing))
  true
}

// Sings a note for a moment, to show how it's sung.
pub fn demonstrate(voicing: Voicing) {
  if sing(voicing, :press) { rest() }
}

pub fn grab(pointer: Int, at: Point) {
  drop_aim()
  part = anatomy.part_at(at)
  @lead = :hand(Grip { pointer, part, offset: anatomy.handle(@shape, part) - at })
  recorder.hear_move(:takes_hold)
}

pub fn drag(pointer: Int, to: Point) {
  grip = grip_of(pointer) else return
  move_mouth(anatomy.pull(@shape, grip.part, to + grip.offset), :drags)
}

pub fn let_go(pointer: Int) {
  grip = grip_of(pointer) else return
  if grip.part == :tongue {
    settled = ear.settle(@shape, @drone)
    glide_to(settled, :unhurried, :drags)
    @aim = Voicing.of_mouth(settled, @drone)
  }

  rest()
}

fn grip_of(pointer: Int) -> Grip? {
  if @lead is :hand(grip) and grip.pointer == pointer { grip } else { none }
}
