// Decides which of the things that are sung are notes. A press says so itself, but a hand passes
// through overtones on its way, and only those that it stays on are meant.
import ./keys { Voicing }
import ./pitch { Drone }
import ./recording { Recording, Sung }
import ./tune { Tune }

// What has just moved the mouth. A hand `takes_hold` of it or of a slider, and then `drags` it,
// which includes the settling. It `drifts` in a key's glide, and with a change of drone.
pub type Move = takes_hold | drags | drifts

// After a move, `named` is the overtone that sounds, with its mouth. In `stillness`, only time has
// passed.
pub type Event = press(Voicing) | move(Move, named: Voicing?) | silence | stillness

const long_enough = 150

// The overtone that's sounding. `since` is none if no note is to come of it, because no hand found
// it, or because it has had its note.
data Stretch { voicing: Voicing, since: Int? }

// Whether a hand has left the latest note's overtone, and then whether that was for long enough.
type Loss = kept | since(Int) | lost

pub type Listener {
  pub readonly recording: Recording = Recording(),
  stretch: Stretch? = none,
  loss: Loss = :kept,
}

pub fn Listener.new() -> Listener { Listener {} }

// When the stretch will be long enough for a note, if nothing breaks it first.
pub fn Listener.due(self) -> Int? { (try @stretch?.since) + long_enough }

pub fn Listener.hear(edit self, event: Event, at: Int) {
  claim if event is :press(voicing) and not @recording.is_full {
    @recording.latest == Sung { voicing, began: at }
  }

  // Nothing else adds a note, apart from a stretch that has had its 150 ms.
  claim if event is not :press(_) and not (old @due() is some(due) and due <= at) {
    @recording.earlier == old @recording.earlier
      and @recording.latest?.voicing == (old @recording.latest)?.voicing
  }

  // Only a hand starts such a stretch, so a change of drone never does.
  claim if @due() is some(due) and @due() != old @due() {
    due == at + 150 and event is :move(:takes_hold | :drags, some(_))
  }

  // What has been written is never lost or put out of order.
  claim @recording.earlier.size >= old @recording.earlier.size
    and every i, note in old @recording.earlier { @recording.earlier[i] == note }

  @catch_up(at)
  match event {
    :press(voicing) => {
      @stretch = none
      @begin_note(voicing, at)
    }
    :move(how, named) => {
      @follow_loss(how, named, at)
      @stretch = named.map(voicing => Stretch { voicing, since: @stretch_began(how, voicing, at) })
    }
    :silence => {
      @stretch = none
      @recording.stop_voice(at)
    }
    :stillness => {}
  }
}

pub fn Listener.finish(take self, drone: Drone, at: Int) -> Tune {
  @catch_up(at)
  @recording.tune(drone, at)
}

fn Listener.stretch_began(self, how: Move, named: Voicing, at: Int) -> Int? {
  carries_on = @stretch?.voicing.overtone == named.overtone
  since = if carries_on { @stretch?.since } else { none }
  match how {
    :takes_hold => since else at
    :drags => if carries_on { since } else { at }
    :drifts => since
  }
}

fn Listener.follow_loss(edit self, how: Move, named: Voicing?, at: Int) {
  has_it = named?.overtone == @recording.latest?.voicing.overtone
  match @loss {
    :kept => if not has_it and how != :drifts { @loss = :since(at) }
    :since(left) => if has_it {
      @loss = if at - left >= long_enough { :lost } else { :kept }
    }
    :lost => {}
  }
}

// Makes a note of the stretch, if it's long enough by now.
fn Listener.catch_up(edit self, now: Int) {
  some(Stretch { voicing, since: some(since) }) = @stretch else return
  if now - since < long_enough { return }
  @stretch = Stretch { voicing, since: none }
  if @is_same_note(voicing, since) { @recording.carry_on() } else { @begin_note(voicing, since) }
}

fn Listener.is_same_note(self, voicing: Voicing, since: Int) -> Bool {
  before = @recording.latest else return false
  before.voicing.overtone == voicing.overtone
    and before.breath_before(since) is none
    and @loss != :lost
}

fn Listener.begin_note(edit self, voicing: Voicing, at: Int) {
  @recording.begin_note(voicing, at)
  @loss = :kept
}
