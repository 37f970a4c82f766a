// The keyboard's state: what's saved on each key, and which keys are down.
import storage
import widgets/toasts
import ./history
import ./keys { Key, Keyboard, Voicing }
import ./singer
import ./voice

live slot = storage.slot("keys", Keyboard.starter())
pub live saved = @slot.value
pub live has_unsaved_work = @slot.has_failed

// There's one mouth, so the latest of these sounds. Letting go of it returns to the one before.
var held: List<Key> = []

pub live sounding: Key? = if voice.lead == :keys { @held.last() } else { none }

pub fn press(key: Key) {
  if not sing(key) { return }
  @held.retain(other => other != key)
  @held.push(key)
  voice.follow_keys()
}

pub fn release(key: Key) {
  was_sounding = @sounding == key
  @held.retain(other => other != key)
  if not was_sounding { return }
  if @held.last() is some(earlier) and sing(earlier) { return }
  voice.rest()
}

pub fn release_all() {
  for key in copy @held { release(key) }
}

// Returns false if the key has nothing to sing.
fn sing(key: Key) -> Bool {
  voicing = @saved.get(key) else return false
  singer.sing(voicing, :press)
}

// While a key is down, a new drone can put its overtone out of reach, and Undo or another tab can
// give it a different one. It's let go, or it would go on whistling a note that isn't its own.
task release_outdated {
  restart on @saved, singer.drone

  for key in copy @held {
    if @saved.get(key)?.mouth_over(singer.drone) is none { release(key) }
  }

  if @sounding is some(key) and @saved.get(key)?.overtone != singer.aim?.overtone { release(key) }
}

// A key that's let go in another window is never reported.
task release_on_blur {
  loop {
    await Window.wait_for(["blur"])
    release_all()
  }
}

pub fn save(key: Key) {
  voicing = Voicing.of_mouth(singer.shape, singer.drone) else {
    toasts.show("This mouth isn't whistling. Find an overtone, and then save it.")
    return
  }

  change(key, voicing, "Saved ×{voicing.overtone} to {key.letter()}.")
}

pub fn clear(key: Key) {
  release(key)
  change(key, none, "Cleared {key.letter()}.")
}

data Change { key: Key, before: Voicing?, after: Voicing? }

live changes = history.recent<Change>(6s, on.undo: undo(value))

fn change(key: Key, after: Voicing?, notice: Str) {
  before = @slot.change(it => {
    replaced = it.get(key)
    it.set(key, after)
    replaced
  })

  if before == after { return toasts.show(notice) }
  @changes.add(notice, Change { key, before, after })
}

// Another tab may have changed the key meanwhile.
fn undo(made: Change) {
  @slot.change(it => if it.get(made.key) == made.after { it.set(made.key, made.before) })
}
