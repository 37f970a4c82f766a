// For the scripts that follow a tune from its start, on a connection that they control.
import { setTimeout as sleep } from "node:timers/promises";
import { withPage } from "./chromium.mjs";
import { check, controlsOf, eventually } from "./controls.mjs";

const notes = [8, 9, 10, 12, 10, 9, 8, 6].map((overtone, i) => ({ overtone, length: i < 7 ? 250 : 1000 }));
const link = `/?tune=${notes.map(it => `${it.overtone}.${it.length}`).join("-")}&drone=C3`;

// This runs in the page. Every 10 ms it adds to `moments` which note of the picture is lit, and
// which overtone of C3 is loudest at the speakers. Those are -1 and 0 when there's none.
function tapMelody() {
  const connect = AudioNode.prototype.connect;
  let ear;
  AudioNode.prototype.connect = function (to, ...rest) {
    if (to instanceof AudioDestinationNode) {
      ear ??= new AnalyserNode(this.context, { fftSize: 2048, smoothingTimeConstant: 0 });
      connect.call(this, ear);
    }
    return connect.call(this, to, ...rest);
  };

  function loudest() {
    if (ear?.context.state != "running") return 0;
    const bins = new Float32Array(ear.frequencyBinCount);
    ear.getFloatFrequencyData(bins);
    const level = n => bins[Math.round((n * 130.81 * ear.fftSize) / ear.context.sampleRate)];
    const best = Array.from({ length: 16 }, (_, i) => i + 4).sort((a, b) => level(b) - level(a))[0];
    return level(best) > -60 ? best : 0;
  }

  window.moments = [];
  window.speakers = () => ear?.context;
  setInterval(() => {
    const lit = [...document.querySelectorAll(".roll li")].findIndex(it => it.matches(".current"));
    moments.push({ time: performance.now(), lit, heard: loudest() });
  }, 10);
}

// Passes `steps` the page's controls, and a connection whose answers it can hold back.
export const withTune = steps => withPage(process.env.SITE, tapMelody, async (page, network) => {
  const controls = controlsOf(page);
  const { run } = controls;
  const shows = text => run(`document.body?.innerText.includes("${text}")`);
  await eventually("the page appears", () => shows("Hold the drone"));
  const origin = await run("location.origin");

  // The server lets nothing be cached, so this is always a first visit.
  async function open(late = 0) {
    Object.assign(network, { holds: () => sleep(late), drops: () => false });
    await run("document.body.replaceChildren()");
    await page("Page.navigate", { url: origin + link });
    await eventually("the link opens", () => shows("Hear it"));

    // With no GPU, painting the head and the stone can take a busy machine longer than a note.
    await run(`document.querySelector("main").style.opacity = 0`);
  }

  // Gives a function that lets the answers through.
  function holdBack() {
    const { promise, resolve } = Promise.withResolvers();
    network.holds = () => promise;
    return resolve;
  }

  async function expectWholeTune() {
    await eventually("the tune plays to its end", () =>
      run(`moments.some(it => it.lit == ${notes.length - 1}) && moments.at(-1).lit < 0`));
    const moments = await run("moments.splice(0)");

    // A note is heard up to 200 ms after it's due: 125 for its glide, and the rest for a frame, the
    // synthesizer and the ear. A busy machine holds up the page too, so its longest stall is added.
    const played = moments.slice(moments.findIndex(it => it.lit >= 0));
    const stall = Math.max(...played.slice(1).map((it, i) => it.time - played[i].time));
    let due = played[0].time;
    const lags = notes.map(({ overtone, length }, i) => {
      const lag = played.find(it => it.lit == i && it.heard == overtone)?.time - due;
      due += length;
      return lag;
    });
    check("each note is heard while it's lit, this many ms after it's due", lags, it => -stall <= it && it < 200 + stall);
  }

  await steps({ ...controls, page, network, shows, open, holdBack, expectWholeTune });
});
