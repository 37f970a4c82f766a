// Names the two notes, or says why there's only one.
import ./ear
import ./mouth { Mouth }
import ./pitch { Centihertz, Drone, nearest_piano_note }
import ./singer
import ./spectrum { Whistle, decibel }

pub view Readout() {
  <dl>
    <div id="drone">
      <dt>"Drone"</dt>
      <dd class="note">{singer.drone.label}</dd>
      <dd>{hertz_text(singer.drone.centihertz)}</dd>
    </div>
    <div id="whistle" class.named={singer.whistle is not none}>
      <dt>"Whistle"</dt>
      if singer.whistle is some(whistle) {
        <Named whistle={whistle}/>
      } else {
        <dd class="note">
          if singer.shape.is_closed() { "Muffled" } else { "None yet" }
        </dd>
        <dd>{advice(singer.shape, singer.drone)}</dd>
      }
    </div>
  </dl>
}

view Named(whistle: Whistle) {
  live note = nearest_piano_note(whistle.frequency)
  live margin = singer.sound.margin(whistle.overtone) / decibel

  <dd class="note">"×{whistle.overtone} = {@note.name} " <small>{tuning(@note.cents)}</small></dd>
  <dd>"{hertz_text(whistle.frequency)}, and {@margin} dB above its neighbors"</dd>
}

fn hertz_text(frequency: Centihertz) -> Text { "{pitch.hertz(frequency).to_fixed(2)} Hz" }

// Overtones don't all fall on the piano's notes. A few cents are too little to hear.
fn tuning(cents: Int) -> Text {
  if cents > 5 { "{cents} cents sharp" } else if cents < -5 { "{-cents} cents flat" } else { "" }
}

fn advice(shape: Mouth, drone: Drone) -> Text {
  if shape.is_closed() { return "The lips are closed, so only a hum gets out." }
  if shape.lips < 250 { return "Open the lips a little." }
  if shape.lift < 900 { return "Press the tongue up to the roof of the mouth." }
  if shape.lips > 600 { return "Bring the lips closer together." }
  if shape.reach > 900 { return "Draw the tongue back a little." }
  if not ear.would_settle(shape, drone) { return "Slide the tongue further along the roof." }
  "Nearly. Slide the tongue a hair either way."
}
