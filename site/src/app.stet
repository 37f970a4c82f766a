import router
import widgets/toasts
import ./about { About }
import ./audio
import ./controls
import ./head { Head }
import ./key_row { KeyRow }
import ./keyboard
import ./readout { Readout }
import ./recorder
import ./stone { Stone }
import ./tune_panel { LinkNotice, TunePanel }
import ./typing
import ./voice
import ./yours

task protect_unsaved_work {
  run while keyboard.has_unsaved_work or yours.has_unsaved_work or recorder.has_unsaved_work

  await router.ask_before_leaving("Leave, and lose what hasn't been saved?")
}

view Page() {
  <main
    class="dark"
    class.singing={voice.is_on}
    on.keydown={typing.key_down(event)}
    on.keyup={typing.key_up(event)}
  >
    <header>
      <hgroup>
        <h1>"One Throat, " <em>"Two Notes"</em></h1>
        <p>"Hold a low drone, and slide the tongue until one overtone gleams."</p>
      </hgroup>
      <controls.VoiceControls/>
    </header>
    if audio.has_failed {
      <p class="alert warning" role="alert">
        "The sound couldn't start. It needs a connection, an https address and a browser with Web Audio."
      </p>
    }
    <p class="sound-notice" role="status">
      if audio.is_late { <span>"The sound is on its way…"</span> }
    </p>
    <LinkNotice/>
    <div class="stage">
      <Head/>
      <div class="stack">
        <Readout/>
        <Stone/>
        <controls.MouthSliders/>
      </div>
    </div>
    <KeyRow/>
    <TunePanel/>
    <About/>
    <toasts.ToastList/>
  </main>
}
