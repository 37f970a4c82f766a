// The drone and the shape of the mouth, and where that mouth is going.
import ./ear
import ./glide { Glide, Pace }
import ./keys { Voicing }
import ./listener { Move }
import ./mouth { Mouth }
import ./pitch { Drone, Overtone }
import ./player
import ./recorder
import ./spectrum { Spectrum }
import ./voice

const opening = Voicing { overtone: 8, shape: Mouth { reach: 570, lift: 1000, lips: 400 } }

pub var drone: Drone = player.linked?.drone else :c3
pub var shape = opening.mouth_over(@drone) else panic("×8 is in reach over every drone")

// The note that the mouth last set out for, until it's moved by hand. In mid-glide, the mouth
// itself may be whistling any other.
pub var aim: Voicing? = none

// Where the latest glide was going, and whether it has lost the overtone that it set out from.
var destination: Mouth = @shape
var is_brushing = false

pub live sound = Spectrum.of_mouth(@shape, @drone)
pub live whistle = @sound.whistle()

// The tongue moves with the drone, so that the whistle stays on the same overtone if it can.
pub fn set_drone(to: Drone) {
  if @aim is none and voice.lead is not :hand(_) { @aim = Voicing.of_mouth(@shape, @drone) }
  voice.sound_briefly()
  if to == @drone { return }
  @drone = to
  recorder.hear_move(:drifts)
  if @aim is some(voicing) { refit(voicing) }
}

// What the old mouth whistles over a new drone is only brushed, on the way back to the note.
fn refit(voicing: Voicing) {
  if voicing.mouth_over(@drone) is some(to) { glide_to(to, :unhurried, :drifts) }
  @aim = voicing
  @is_brushing = glide_to.running
}

// Keeps a tune on a note that has already begun, or goes back to it, with no flick.
pub fn sustain(voicing: Voicing) {
  if @aim != voicing { refit(voicing) }
}

// A hand moves the mouth at once, and takes it off its course.
pub fn set_shape(to: Mouth, how: Move) {
  drop_aim()
  move_mouth(to, how)
}

fn move_mouth(to: Mouth, how: Move) {
  @shape = to
  recorder.hear_move(how)
}

fn drop_aim() {
  glide_to.stop()
  @is_brushing = false
  @aim = none
}

action glide_to(to: Mouth, pace: Pace, how: Move) {
  restart if running

  move = Glide { from: @shape, to, pace }
  (start, first) = (Clock.monotonic(), @whistle?.overtone)
  @destination = to
  while @shape != to {
    _ = await Window.next_frame()
    move_mouth(move.after(Clock.monotonic() - start), how)
    if @whistle?.overtone != first { @is_brushing = true }
  }

  @is_brushing = false
}

// Whether the voice is sounding this overtone or gliding to it, and not merely brushing it.
fn is_on(overtone: Overtone) -> Bool {
  is_there = @whistle?.overtone == overtone and not @is_brushing
  is_bound = glide_to.running and Voicing.of_mouth(@destination, @drone)?.overtone == overtone
  voice.is_on and (is_there or is_bound)
}

// Returns false, and changes nothing, if the overtone is out of reach over this drone.
pub fn sing(voicing: Voicing, pace: Pace) -> Bool {
  to = voicing.mouth_over(@drone) else return false
  if is_on(voicing.overtone) { @shape = glide.flicked(@shape, to) }
  glide_to(to, pace, :drifts)
  @aim = voicing
  recorder.hear(:press(voicing))
  true
}

// Sings a note for a moment, to show how it's sung.
pub fn demonstrate(voicing: Voicing) {
  if sing(voicing, :press) { voice.rest() }
}

// Slides a tongue that has been let go onto an overtone, if there's one near.
pub fn settle() {
  settled = ear.settle(@shape, @drone)
  glide_to(settled, :unhurried, :drags)
  @aim = Voicing.of_mouth(settled, @drone)
}
