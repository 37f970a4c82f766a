import ./controls
import ./head { Head }
import ./readout { Readout }
import ./singer

view Page() {
  <main class="dark">
    <header>
      <hgroup>
        <h1>"One Throat, " <em>"Two Notes"</em></h1>
        <p>"Hold a low drone, and slide the tongue until one overtone gleams."</p>
      </hgroup>
    </header>
    <div class="stage">
      <Head shape={singer.shape}/>
      <div class="stack">
        <Readout/>
        <controls.MouthSliders/>
      </div>
    </div>
  </main>
}
