// Shows the note or breath that's picked, with the buttons that touch it up.
import ./editor
import ./singer
import ./touch_up { Touch }

pub view TouchPanel() {
  if editor.draft is some(draft) {
    <div class="touch-up" role="group" aria-label="Touch up">
      <p role="status">
        <strong>"{draft.picked().name()}, {draft.picked().milliseconds} ms"</strong>
        " "
        <small class="muted">"{draft.pick + 1} of {draft.tune.notes.size}"</small>
      </p>
      <div class="buttons">
        <MoveButton label="Previous" step={-1}/>
        <MoveButton label="Next" step={1}/>
        for touch in Touch.all { <TouchButton touch={touch}/> }
      </div>
    </div>
  } else if editor.is_open {
    <p class="hint muted">"Press a note or a breath to touch it up."</p>
  }
}

pub fn focus_pick() { Window.focus("note-{editor.pick else return}") }

// A button that has just disabled itself can't keep the focus, so that goes to the pick.
view MoveButton(label: Str, step: Int) {
  live to = editor.draft?.beside(step)

  <button
    disabled={@to is none}
    on.click={
      editor.pick_at(@to else return)
      if @to is none { focus_pick() }
    }
  >
    {label}
  </button>
}

view TouchButton(touch: Touch) {
  live is_idle = editor.draft?.touched(touch, singer.drone) is none

  <button
    disabled={@is_idle}
    on.click={
      editor.apply(touch)
      if @is_idle { focus_pick() }
    }
  >
    {touch.label}
  </button>
}
