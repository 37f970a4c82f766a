// The tune that's chosen, playing it and sharing it.
import browser
import router
import widgets/toasts
import ./audio
import ./editor
import ./keys { Voicing }
import ./phrase { Phrase }
import ./pitch { Drone }
import ./singer
import ./songs { Song }
import ./tune { Note, Tune }
import ./voice
import ./yours

pub type Choice = song(Song) | recorded | linked

live link_text = router.query("tune")
pub live linked = Tune.from_link(@link_text else "", router.query("drone"))
pub live is_link_damaged = @link_text is not none and @linked is none

pub var choice: Choice = if @linked is none { :song(:steppe) } else { :linked }
pub var repeats = false

// The note that a tune is on, and what its notes since Play leave it to sing.
data Progress { position: Int, phrase: Phrase }

// This is none until a tune's first note, which may have to wait for the sound.
var progress: Progress? = none

pub live chosen = match @choice {
  :song(song) => song.tune()
  :recorded => yours.saved
  :linked => @linked else Tune {}
}

pub live is_playing = voice.lead == :tune
pub live current_note: Int? = if @is_playing { @progress?.position } else { none }

// Setting a drone sounds it, so one that's chosen already is left alone.
pub fn choose(to: Choice) {
  if to != @choice { editor.drop_pick() }
  before = copy @chosen
  @choice = to
  if @chosen != before { @progress = none }
  if @chosen.drone is some(own) and own != singer.drone { set_drone(own) }
}

// A new drone can strike out the note that a tune is singing, or bring a later one back.
pub fn set_drone(to: Drone) {
  if @current_note is none { return singer.set_drone(to) }
  singer.set_drone(to, due: due_over(to))
  sound_or_silence()
}

pub fn toggle_repeat() { @repeats = not @repeats }

pub fn toggle_play() {
  if @is_playing { voice.leave_tune() } else { start() }
}

// The tune takes the lead first, so that its drone doesn't start the voice ahead of its first note.
pub fn play_linked() {
  if not @is_playing { start() }
  choose(:linked)
}

fn start() {
  @progress = none
  voice.follow_tune()
}

// A key or a hand that takes over the mouth stops this too.
task play {
  run while @is_playing
  restart on @chosen

  @progress = none
  await audio.get_ready(() => voice.silence_tune())

  // Each note ends at a time counted from the start, so that late timers don't slow the tune.
  var note_ends = Clock.monotonic(), phrase = Phrase()
  while not @chosen.notes.is_empty() {
    for position, note in copy @chosen.notes {
      phrase.add(note)
      @progress = Progress { position, phrase }
      if note.voicing is some(voicing) { _ = singer.sing(voicing, :note(note.milliseconds)) }
      sound_or_silence()
      note_ends += Duration.from_ms(note.milliseconds)
      await sleep(note_ends - Clock.monotonic())
    }

    if not @repeats { break }
  }

  voice.leave_tune()
}

fn due_over(drone: Drone) -> Voicing? { @progress?.phrase.sung_over(drone) }

// A note that's struck out leaves the mouth on the one before, which sounds on if it's still due.
fn sound_or_silence() {
  if due_over(singer.drone) is none { voice.silence_tune() } else { voice.sound_tune() }
}

pub action copy_link() {
  skip if running

  query = "tune={@chosen.for_link()}&drone={singer.drone.label}"
  link = "{window.location.origin}{window.location.pathname}?{query}"
  if await Clipboard.write(link) {
    toasts.show("Copied a link to this tune.")
  } else {
    toasts.show("This browser wouldn't copy the link, which is {link}", duration: 0s)
  }
}
