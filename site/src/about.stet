pub view About() {
  <footer class="columns muted">
    <div>
      <h2>"The notes are already there"</h2>
      <p>
        "A voice is a drone, with fainter tones at 2, 3, 4 and more times its pitch. "
        "Each is a needle on the stone. Press a golden number to see how that one is sung."
      </p>
    </div>
    <div>
      <h2>"The mouth picks one"</h2>
      <p>
        "Press the tongue to the roof, and the chamber in front of it rings like a bottle. "
        "The smaller that is, the higher it rings. The band of light shows where."
      </p>
    </div>
    <div>
      <h2>"Try it yourself"</h2>
      <p>
        "Sing one steady note, raise your tongue as for the r in “her”, and move very slowly "
        "from “oo” to “ee”. Listen for small steps, high above your voice."
      </p>
    </div>
  </footer>
}
