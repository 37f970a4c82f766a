// What the computer's keyboard does.
import browser
import ./keyboard
import ./keys { Key }
import ./voice

// Keys go by their place in the home row, as a piano's do, whatever the layout prints on them.
fn key_of(event: KeyEvent) -> Key? {
  Key.from_name((try event.code.strip_prefix("Key")).lower_ascii())
}

pub fn key_down(event: KeyEvent) {
  // A Mac doesn't report a key that's let go while Command is down.
  if event.meta { keyboard.release_all() }
  if event.repeat or event.ctrl or event.meta or event.alt { return }
  key = key_of(event) else return
  event.prevent_default()
  if event.shift { keyboard.save(key) } else { keyboard.press(key) }
}

pub fn key_up(event: KeyEvent) { keyboard.release(key_of(event) else return) }

// A toast keeps Escape to itself and closes, so this has to hear it first. The toast gets only an
// Escape that has nothing to stop, and never the repeats of one that's held down.
task hush_on_escape {
  window.on_keydown(event => {
    if event.key != "Escape" { return }
    if voice.is_performing or event.repeat { event.stop_propagation() }
    voice.hush()
  }, capture: true)
}
