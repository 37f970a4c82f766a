// The drone and the shape of the mouth, and where that mouth is going.
import ./ear
import ./glide { Glide, Pace }
import ./keys { Voicing }
import ./listener { Move }
import ./mouth { Mouth }
import ./pitch { Drone, Overtone }
import ./player
import ./recorder
import ./spectrum { Spectrum }
import ./voice

// A glide that's under way. Once it has lost the overtone that it set out from, it's only brushing
// any that it whistles.
data Trip { glide: Glide, began: MonotonicTime, how: Move, is_brushing: Bool }

// The note that the mouth last set out for, with the trip until that's over.
data Course { note: Voicing, trip: Trip? = none }

const opening = Voicing { overtone: 8, shape: Mouth { reach: 570, lift: 1000, lips: 400 } }

pub var drone: Drone = player.linked?.drone else :c3
pub var shape = opening.mouth_over(@drone) else panic("×8 is in reach over every drone")

// This is none at first, and whenever a hand has moved the mouth since.
var course: Course? = none

// The note that's meant. In mid-glide, or if that's out of reach, the mouth may whistle any other.
pub live aim = @course?.note

pub live sound = Spectrum.of_mouth(@shape, @drone)
pub live whistle = @sound.whistle()

// Returns false, and changes nothing, if the overtone is out of reach over this drone.
pub fn sing(note: Voicing, pace: Pace) -> Bool {
  to = note.mouth_over(@drone) else return false
  if is_repeat(note.overtone) { @shape = glide.flicked(@shape, to) }
  set_out(note, to, pace, :drifts, is_brushing: @course?.trip?.is_brushing == true)
  recorder.hear(:press(note))
  true
}

// Whether the voice is sounding this overtone or gliding to it, and not merely brushing it.
fn is_repeat(overtone: Overtone) -> Bool {
  if not voice.is_on { return false }
  is_whistled = @whistle?.overtone == overtone
  trip = @course?.trip else return is_whistled
  is_bound = Voicing.of_mouth(trip.glide.to, @drone)?.overtone == overtone
  is_bound or (is_whistled and not trip.is_brushing)
}

// Sings a note for a moment, to show how it's sung.
pub fn demonstrate(note: Voicing) {
  if sing(note, :press) { voice.rest() }
}

// The tongue moves with the drone, so that the whistle stays on the same overtone if it can. A
// tune passes the note that it's due to sing over that drone, which is then gone to with no flick.
pub fn set_drone(to: Drone, due: Voicing? = none) {
  if @course is none and voice.lead is not :hand(_) {
    @course = Voicing.of_mouth(@shape, @drone).map(note => Course { note })
  }

  voice.sound_briefly()
  if to == @drone { return }
  @drone = to
  recorder.hear_move(:drifts)
  if (due else @aim) is some(note) { refit(note) }
}

// What the old mouth whistles over a new drone is only brushed, on the way back to the note. If the
// note is out of reach, a trip that's under way goes on to its old end.
fn refit(note: Voicing) {
  if note.mouth_over(@drone) is some(to) {
    set_out(note, to, :unhurried, :drifts, is_brushing: true)
  } else {
    @course = Course { note, trip: @course?.trip.map(it => Trip { ..it, is_brushing: true }) }
  }
}

// A hand moves the mouth at once, and takes it off its course.
pub fn set_shape(to: Mouth, how: Move) {
  @course = none
  @shape = to
  recorder.hear_move(how)
}

// Slides a tongue that has been let go onto an overtone, if there's one near.
pub fn settle() {
  to = ear.settle(@shape, @drone)
  if Voicing.of_mouth(to, @drone) is some(note) { set_out(note, to, :unhurried, :drags) }
}

fn set_out(note: Voicing, to: Mouth, pace: Pace, how: Move, is_brushing: Bool = false) {
  trip = Trip {
    glide: Glide { from: @shape, to, pace },
    began: Clock.monotonic(),
    how,
    is_brushing,
  }

  @course = Course { note, trip: unless_over(trip) }
  travel()
}

fn unless_over(trip: Trip) -> Trip? {
  if @shape == trip.glide.to { none } else { trip }
}

action travel() {
  restart if running

  while @course?.trip is not none {
    _ = await Window.next_frame()
    advance()
  }
}

// Moves the mouth to where its trip has got to, unless a hand has ended that since the last frame.
fn advance() {
  some(Course { note, trip: some(trip) }) = copy @course else return
  before = @whistle?.overtone
  @shape = trip.glide.after(Clock.monotonic() - trip.began)
  is_brushing = trip.is_brushing or @whistle?.overtone != before
  @course = Course { note, trip: unless_over(Trip { ..trip, is_brushing }) }
  recorder.hear_move(trip.how)
}
