import icons { Icon }
import ./hand
import ./mouth { Amount, Mouth }
import ./pitch { Drone }
import ./player
import ./singer
import ./softening
import ./speaker
import ./voice

pub view VoiceControls() {
  <div class="row voice">
    <button
      class="primary hold"
      aria-pressed={voice.is_holding_drone}
      on.click={voice.toggle_drone()}
    >
      <Icon name={icons.audio_waveform}/>
      "Hold the drone"
    </button>
    <div class="segmented" role="group" aria-label="The drone's note">
      for drone in Drone.all {
        <button aria-pressed={drone == singer.drone} on.click={player.set_drone(drone)}>
          {drone.label}
        </button>
      }
    </div>
    <label class="volume">
      <Icon name={icons.volume_2}/>
      <input
        type="range"
        aria-label="Volume"
        min="0"
        max="100"
        value={speaker.volume}
        on.input={speaker.set_volume(value)}
      />
    </label>
    <SofteningSlider/>
  </div>
}

// The value is kept out of the label, so that the slider's name doesn't change as it's moved.
view SofteningSlider() {
  live shown = "{speaker.softened_by} dB"

  <div class="softening">
    <label for="softening">"Soften the whistle"</label>
    <input
      id="softening"
      type="range"
      min="0"
      max={softening.most}
      aria-valuetext={@shown}
      value={speaker.softened_by}
      on.input={speaker.soften(value)}
    />
    <span>{@shown}</span>
  </div>
}

// These make the same moves as dragging does, more finely, and from a keyboard too.
pub view MouthSliders() {
  <div class="sliders">
    <Slider
      label="Tongue forward"
      amount={singer.shape.reach}
      on.slide={hand.slide(Mouth { ..singer.shape, reach: value })}
    />
    <Slider
      label="Tongue up"
      amount={singer.shape.lift}
      on.slide={hand.slide(Mouth { ..singer.shape, lift: value })}
    />
    <Slider
      label="Lips open"
      amount={singer.shape.lips}
      on.slide={hand.slide(Mouth { ..singer.shape, lips: value })}
    />
  </div>
}

view Slider(label: Str, amount: Amount, on.slide: Amount) {
  <label>
    {label}
    <input
      type="range"
      min="0"
      max={mouth.full}
      step="5"
      value={amount}
      on.input={on.slide(value)}
    />
  </label>
}
