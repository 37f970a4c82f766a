// The controls for tunes, and a picture of the one that's chosen.
import icons { Icon }
import widgets/list_keys
import ./editor
import ./player { Choice }
import ./recorder
import ./singer
import ./songs { Song }
import ./touch_panel { TouchPanel, focus_pick }
import ./tune { Note, Tune }
import ./yours

// The tunes are at the foot of the page, so someone who came by a link is told at its top.
pub view LinkNotice() {
  if player.is_link_damaged {
    <p class="alert warning">"The tune in this link is damaged, and can't be played."</p>
  } else if player.linked is not none {
    <p class="row">
      "Someone sent you a tune."
      <button class="play small" disabled={recorder.is_recording} on.click={player.play_linked()}>
        "Hear it"
      </button>
    </p>
  }
}

pub view TunePanel() {
  live is_recording = recorder.is_recording
  live shown = recorder.recording?.sketch(singer.drone) else player.chosen

  <section>
    <div class="heading">
      <h2>"Tunes"</h2>
      <Playback is_disabled={@is_recording}/>
      <div class="row end">
        <button
          class="record"
          class.danger={@is_recording}
          on.click={if @is_recording { recorder.finish() } else { recorder.start() }}
        >
          <Icon name={if @is_recording { icons.square } else { icons.circle_dot }}/>
          if @is_recording { "Finish" } else { "Record" }
        </button>
        <button class="ghost" disabled={@is_recording} on.click={player.copy_link()}>
          <Icon name={icons.link}/>
          "Copy link"
        </button>
      </div>
    </div>
    if @is_recording and @shown.notes.is_empty() {
      <p class="roll waiting">
        "Play the keys, or drag the tongue. The recording starts with your first note."
      </p>
    } else {
      <Roll shown={@shown}/>
    }
    <TouchPanel/>
  </section>
}

view Playback(is_disabled: Bool) {
  <fieldset class="row" aria-label="Playback" disabled={is_disabled}>
    <button class="play" on.click={player.toggle_play()}>
      <Icon name={if player.is_playing { icons.square } else { icons.play }}/>
      if player.is_playing { "Stop" } else { "Play" }
    </button>
    <div class="segmented" role="group" aria-label="Tune">
      for song in Song.all { <Pick choice={:song(song)} title={song.title}/> }
      if not yours.saved.notes.is_empty() { <Pick choice={:recorded} title="Yours"/> }
      if player.linked is not none { <Pick choice={:linked} title="Sent to you"/> }
    </div>
    <button
      class="ghost repeat"
      aria-label="Repeat"
      aria-pressed={player.repeats}
      on.click={player.toggle_repeat()}
    >
      <Icon name={icons.repeat}/>
      <span class="wide-only">"Repeat"</span>
    </button>
  </fieldset>
}

view Pick(choice: Choice, title: Str) {
  <button aria-pressed={player.choice == choice} on.click={player.choose(choice)}>{title}</button>
}

// Each note is as wide as it's long, and as high as its overtone. A breath is a hatched gap.
view Roll(shown: Tune) {
  live overtones = shown.notes.filter_map(note => note.voicing.map(it => Int(it.overtone)))
  live lowest = min(@overtones.min() else 6, 6)
  live highest = max(@overtones.max() else 12, 12)

  <ol class="roll" aria-label="The tune's overtones">
    for i, note in shown.notes key i {
      <li
        class.current={player.current_note == i}
        class.unreachable={note.voicing is some(it) and it.mouth_over(singer.drone) is none}
        style.flex-grow={note.milliseconds}
      >
        if editor.is_open {
          <button
            id="note-{i}"
            class="plain"
            tabindex={if i == (editor.pick else 0) { 0 } else { -1 }}
            aria-label="Pick {i + 1}: {note.name()}, {note.milliseconds} ms"
            aria-pressed={editor.pick == i}
            on.click={editor.pick_at(i)}
            on.keydown={move_pick(event, i)}
          >
            <Mark note={note} lowest={@lowest} highest={@highest}/>
          </button>
        } else {
          <Mark note={note} lowest={@lowest} highest={@highest}/>
        }
      </li>
    }
  </ol>
}

// Tab stops at only one of up to 200 notes, and the arrow keys go to the others.
fn move_pick(event: KeyEvent, from: Size) {
  move = list_keys.move_for(event.key, :row) else return
  if event.ctrl or event.meta or event.alt { return }
  event.prevent_default()
  editor.pick_at(
    list_keys.item_after(move, from, yours.saved.notes.size, :stop, _ => true) else return
  )
  focus_pick()
}

view Mark(note: Note, lowest: Int, highest: Int) {
  if note.voicing is some(voicing) {
    <span style.bottom="{(voicing.overtone - lowest) * 100 / (highest - lowest)}%">
      "{voicing.overtone}"
    </span>
  } else {
    <i class="breath">"breath"</i>
  }
}
