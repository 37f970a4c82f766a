// Whether the voice is on, which follows from who is playing it.
import ./hand { Grip }

// One thing at a time plays the voice, and the latest to ask takes it over.
pub type Lead = nobody | hand(Grip) | keys | tune

pub var lead = Lead.nobody
pub var is_holding_drone = false

// A tune has no note in a breath, in a struck-out note with none to hold, or while it waits for
// the sound.
var tune_has_note = false
live is_tune_silent = @lead == :tune and not @tune_has_note

pub live is_on = @is_holding_drone or (@lead != :nobody and not @is_tune_silent) or linger.running

// A tune may be under way while the voice is off.
pub live is_performing = @is_on or @lead == :tune

// The voice carries on for a moment after it's let go, which joins one note to the next.
action linger() {
  restart if running

  await sleep(700ms)
}

// Sounds the voice for a moment, unless that would break a tune's silence.
pub fn sound_briefly() {
  if not @is_tune_silent { linger() }
}

pub fn rest() {
  @lead = :nobody
  linger()
}

pub fn follow_hand(grip: Grip) { @lead = :hand(grip) }

pub fn follow_keys() { @lead = :keys }

// A voice that's off stays off until the tune sings a note.
pub fn follow_tune() {
  @tune_has_note = @is_on
  @lead = :tune
}

pub fn sound_tune() { @tune_has_note = true }

pub fn silence_tune() {
  @tune_has_note = false
  linger.stop()
}

// A silent tune leaves no voice to linger.
pub fn leave_tune() {
  if @is_tune_silent { @lead = :nobody } else if @lead == :tune { rest() }
}

pub fn toggle_drone() { @is_holding_drone = not @is_holding_drone }

pub fn hush() {
  @lead = :nobody
  @is_holding_drone = false
  linger.stop()
}

// Nobody wants to hunt through their tabs for the one that's droning.
task hush_when_hidden {
  loop {
    await Window.wait_for(["visibilitychange"])
    if not Window.is_visible() { hush() }
  }
}
