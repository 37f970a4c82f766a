// The tune that's chosen, playing it and sharing it.
import browser
import router
import widgets/toasts
import ./editor
import ./phrase { Phrase }
import ./recorder
import ./singer
import ./songs { Song }
import ./speaker
import ./tune { Note, Tune }
import ./voice

pub type Choice = song(Song) | recorded | linked

live link_text = router.query("tune")
pub live linked = Tune.from_link(@link_text else "", router.query("drone"))
pub live is_link_damaged = @link_text is not none and @linked is none

pub var choice: Choice = if @linked is none { :song(:steppe) } else { :linked }
pub var repeats = false

// This is none while a tune waits for the sound.
var position: Int? = none
var so_far = Phrase()

pub live chosen = match @choice {
  :song(song) => song.tune()
  :recorded => recorder.saved
  :linked => @linked else Tune {}
}

pub live is_playing = voice.lead == :tune
pub live current_note: Int? = if @is_playing { @position } else { none }

// Setting a drone sounds it, so one that's chosen already is left alone.
pub fn choose(to: Choice) {
  if to != @choice { editor.drop_pick() }
  @choice = to
  if @chosen.drone is some(own) and own != singer.drone { singer.set_drone(own) }
}

pub fn toggle_repeat() { @repeats = not @repeats }

pub fn toggle_play() {
  if @is_playing { voice.leave_tune() } else { voice.follow_tune() }
}

// The tune takes the lead first, so that its drone doesn't start the voice ahead of its first note.
pub fn play_linked() {
  if not @is_playing { voice.follow_tune() }
  choose(:linked)
}

// A key or a hand that takes over the mouth stops this too.
task play {
  run while @is_playing
  restart on @chosen

  (@position, @so_far) = (none, Phrase())
  speaker.wake()
  if speaker.is_waking {
    voice.silence_tune()
    await until not speaker.is_waking
  }

  // Each note ends at a time counted from the start, so that late timers don't slow the tune.
  var due = Clock.monotonic()
  while not @chosen.notes.is_empty() {
    for i, note in copy @chosen.notes {
      @position = i
      begin(note)
      due += Duration.from_ms(note.milliseconds)
      await sleep(due - Clock.monotonic())
    }

    if not @repeats { break }
  }

  voice.leave_tune()
}

fn begin(note: Note) {
  @so_far.add(note)
  if note.voicing is some(voicing) { _ = singer.sing(voicing, :note(note.milliseconds)) }
  sustain_or_fall_silent()
}

fn sustain_or_fall_silent() {
  if @so_far.sung_over(singer.drone) is some(voicing) {
    singer.sustain(voicing)
    voice.sound_tune()
  } else {
    voice.silence_tune()
  }
}

// A new drone can strike out the note that's being sung, or bring a later one back. This comes
// after `play`, so that a tune that's chosen along with its drone has begun by now.
task follow_drone {
  run while @is_playing
  restart on singer.drone

  sustain_or_fall_silent()
}

pub action copy_link() {
  skip if running

  query = "tune={@chosen.for_link()}&drone={singer.drone.label}"
  link = "{window.location.origin}{window.location.pathname}?{query}"
  if await Clipboard.write(link) {
    toasts.show("Copied a link to this tune.")
  } else {
    toasts.show("This browser wouldn't copy the link, which is {link}", duration: 0s)
  }
}
