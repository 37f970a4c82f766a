// What the computer's keyboard does.
import ./keyboard
import ./keys { Key }
import ./singer

// Keys go by their place in the home row, as a piano's do, whatever the layout prints on them.
fn key_of(event: KeyEvent) -> Key? {
  Key.from_name((try event.code.strip_prefix("Key")).lower_ascii())
}

pub fn key_down(event: KeyEvent) {
  // A Mac doesn't report a key that's let go while Command is down.
  if event.meta { keyboard.release_all() }
  if event.repeat or event.ctrl or event.meta or event.alt { return }
  if event.key == "Escape" { singer.hush() }
  key = key_of(event) else return
  event.prevent_default()
  if event.shift { keyboard.save(key) } else { keyboard.press(key) }
}

pub fn key_up(event: KeyEvent) { keyboard.release(key_of(event) else return) }
