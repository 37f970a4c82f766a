// Touching up the latest recording: which of its notes is picked, and what's done to that.
import ./player
import ./recorder
import ./singer
import ./touch_up { Draft, Touch }
import ./voice
import ./yours

pub var pick: Int? = none

pub live is_open =
  player.choice == :recorded and not recorder.is_recording and not yours.saved.notes.is_empty()

pub live draft = draft_at(@pick)

fn draft_at(position: Int?) -> Draft? {
  at = try position
  if 0 <= at < yours.saved.notes.size { Draft { tune: yours.saved, pick: at } } else { none }
}

pub fn drop_pick() { @pick = none }

pub fn pick_at(position: Int) {
  voice.leave_tune()
  @pick = position
  if @draft?.picked().voicing is some(voicing) { singer.demonstrate(voicing) }
}

pub fn apply(touch: Touch) {
  before = @draft else return
  after = before.touched(touch, singer.drone) else return
  voice.leave_tune()
  name = if before.picked().is_breath() { "a breath" } else { before.picked().name() }
  if not yours.revise(before.tune, after.tune, "{touch.verb} {name}.") { return drop_pick() }
  if touch is not (:longer | :shorter) { pick_at(after.pick) }
}
