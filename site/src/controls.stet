import ./mouth { Amount, Mouth }
import ./singer

// These make the same moves as dragging does, more finely, and from a keyboard too.
pub view MouthSliders() {
  <div class="sliders">
    <Slider
      label="Tongue forward"
      amount={singer.shape.reach}
      on.slide={singer.set_shape(Mouth { ..singer.shape, reach: value })}
    />
    <Slider
      label="Tongue up"
      amount={singer.shape.lift}
      on.slide={singer.set_shape(Mouth { ..singer.shape, lift: value })}
    />
    <Slider
      label="Lips open"
      amount={singer.shape.lips}
      on.slide={singer.set_shape(Mouth { ..singer.shape, lips: value })}
    />
  </div>
}

view Slider(label: Str, amount: Amount, on.slide: Amount) {
  <label>
    {label}
    <input
      type="range"
      min="0"
      max={mouth.full}
      step="5"
      value={amount}
      on.input={on.slide(value)}
    />
  </label>
}
