import ./head { Head }
import ./mouth { Mouth }

view Page() {
  <main class="dark">
    <header>
      <hgroup>
        <h1>"One Throat, " <em>"Two Notes"</em></h1>
        <p>"Hold a low drone, and slide the tongue until one overtone gleams."</p>
      </hgroup>
    </header>
    <div class="stage">
      <Head shape={Mouth { reach: 570, lift: 1000, lips: 400 }}/>
    </div>
  </main>
}
