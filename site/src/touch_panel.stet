// Shows the note or breath that's picked, with the buttons that touch it up.
import ./editor
import ./singer
import ./touch_up { Draft, Touch }

pub view TouchPanel() {
  if editor.draft is some(draft) {
    <div class="touch-up" role="group" aria-label="Touch up">
      <p role="status">
        <strong>"{draft.picked().name()}, {draft.picked().milliseconds} ms"</strong>
        " "
        <small class="muted">"{draft.pick + 1} of {draft.tune.notes.size}"</small>
      </p>
      <div class="buttons">
        <MoveButton label="Previous" to={draft.pick - 1} count={draft.tune.notes.size}/>
        <MoveButton label="Next" to={draft.pick + 1} count={draft.tune.notes.size}/>
        for touch in Touch.all { <TouchButton draft={draft} touch={touch}/> }
      </div>
    </div>
  } else if editor.is_open {
    <p class="hint muted">"Press a note or a breath to touch it up."</p>
  }
}

view MoveButton(label: Str, to: Int, count: Int) {
  <button disabled={not (0 <= to < count)} on.click={editor.pick_at(to)}>{label}</button>
}

view TouchButton(draft: Draft, touch: Touch) {
  <button disabled={draft.touched(touch, singer.drone) is none} on.click={editor.apply(touch)}>
    {touch.label}
  </button>
}
