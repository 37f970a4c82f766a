// The row of keys, each with a small picture of its mouth.
import icons { Icon }
import ./keyboard
import ./keys { Key, Voicing }
import ./outlines
import ./pitch { nearest_piano_note }
import ./singer
import ./voice

pub view KeyRow() {
  <section>
    <div class="heading">
      <h2>"Keys"</h2>
      <p class="muted">
        "Press one to glide to its mouth."
        <span class="wide-only">" Type A to L to play, and add Shift to save."</span>
      </p>
    </div>
    <ul>
      for key in Key.all { <KeyTile which={key}/> }
    </ul>
  </section>
}

view KeyTile(which: Key) {
  live voicing = keyboard.saved.get(which)

  <li>
    if @voicing is some(voicing) {
      <Pad which={which} voicing={voicing}/>
    } else {
      <div class="pad vacant"><b>{which.letter()}</b><small>"Empty"</small></div>
    }
    <div class="actions">
      <button
        class="ghost small"
        aria-label="Save to {which.letter()}"
        on.click={keyboard.save(which)}
      >
        "Save"
      </button>
      <button
        class="ghost small icon"
        aria-label="Clear {which.letter()}"
        disabled={@voicing is none}
        on.click={keyboard.clear(which)}
      >
        <Icon name={icons.x}/>
      </button>
    </div>
  </li>
}

// The empty on.pointermove keeps the pointer, so it's heard when it lifts outside the pad. A click
// that has no count came from Enter or a screen reader, which send no pointer events.
view Pad(which: Key, voicing: Voicing) {
  live shape = voicing.mouth_over(singer.drone)
  live is_played_by_tune =
    voice.lead == :tune and voice.is_on and singer.aim == voicing and @shape is not none

  <button
    class="plain pad"
    class.down={keyboard.sounding == which or @is_played_by_tune}
    aria-label="Play {which.letter()}, overtone {voicing.overtone}"
    disabled={@shape is none}
    on.pointerdown={if event.button == 0 { keyboard.press(which) }}
    on.pointermove={}
    on.pointerup={keyboard.release(which)}
    on.contextmenu.prevent={}
    on.pointercancel={keyboard.release(which)}
    on.click={
      if event.click_count > 0 { return }
      keyboard.press(which)
      keyboard.release(which)
    }
  >
    <b>{which.letter()}</b>
    <strong>"×{voicing.overtone}"</strong>
    if @shape is some(shape) {
      <svg viewBox="28 6 112 44" aria-hidden="true">
        <path class="roof" d={outlines.roof(shape)}/>
        <path class="muscle" d={outlines.tongue(shape)}/>
      </svg>
      <small>{nearest_piano_note(singer.drone.times(voicing.overtone)).name}</small>
    } else {
      <small>"Not over {singer.drone.label}"</small>
    }
  </button>
}
