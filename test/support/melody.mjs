// Follows a tune moment by moment, to check that what's lit and what's heard go together.
import { check, eventually, expect } from "./checks.mjs";

const notes = [8, 9, 10, 12, 10, 9, 8, 6].map((overtone, i) => ({ overtone, length: i < 7 ? 250 : 1000 }));
const link = `/?tune=${notes.map(it => `${it.overtone}.${it.length}`).join("-")}&drone=C3`;

// This runs in the page. Every 10 ms it adds to `moments` which note of the picture is lit, and
// which overtone of C3 is loudest at the speakers. Those are -1 and 0 when there's none.
function logMoments() {
  // With no GPU, painting the head and the stone can take a busy machine longer than a note.
  document.querySelector("main").style.opacity = 0;

  window.moments = [];
  setInterval(() => {
    const lit = [...document.querySelectorAll(".roll li")].findIndex(it => it.matches(".current"));
    moments.push({ time: performance.now(), lit, heard: ears.overtoneNow(130.81) });
  }, 10);
}

export function melodyOf({ run, has, shows, network, visit }) {
  const isNoticed = () => shows("on its way");
  const isWarned = () => shows("couldn't start");
  const hears = overtone => run(`moments.at(-1)?.heard == ${overtone}`);
  const hasNothingPlayed = () => run("moments.every(it => it.lit < 0 && !it.heard)");

  // Opens a tune's link, on a connection that answers `late` milliseconds late.
  async function openTune({ address = link, late = 0 } = {}) {
    network.answerAfter(late);
    await visit(address);
    await run(`(${logMoments})()`);
  }

  async function expectWaiting() {
    await eventually("the notice shows", isNoticed);
    const isStill = (await hasNothingPlayed())
      && (await run(`document.querySelector(".sliders input").value == 570`))
      && !(await has(".singing"));
    expect("the picture, the mouth and the voice wait", isStill && (await shows("Stop")));
  }

  async function expectWholeTune() {
    await eventually("the tune plays to its end", () =>
      run(`moments.some(it => it.lit == ${notes.length - 1}) && moments.at(-1).lit < 0`));
    const moments = await run("moments.splice(0)");

    // A note is heard up to 200 ms after it's due: 125 for its glide, and the rest for a frame, the
    // synthesizer and the ear. A busy machine holds up the page too, so its longest stall is added.
    const played = moments.slice(moments.findIndex(it => it.lit >= 0));
    const stall = Math.max(...played.slice(1).map((it, i) => it.time - played[i].time));
    let due = played[0].time;
    const lags = notes.map(({ overtone, length }, i) => {
      const lag = played.find(it => it.lit == i && it.heard == overtone)?.time - due;
      due += length;
      return lag;
    });
    check("each note is heard while it's lit, this many ms after it's due", lags, it => -stall <= it && it < 200 + stall);
  }

  return { isNoticed, isWarned, hears, hasNothingPlayed, openTune, expectWaiting, expectWholeTune };
}
