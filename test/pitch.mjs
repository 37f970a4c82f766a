#!/usr/bin/env node
// Measures the drone's pitch in each ear, while the mouth is on the move.
import { check, eventually } from "./support/checks.mjs";
import { withPage } from "./support/page.mjs";

await withPage(async ({ run, click, slide }) => {
  // Swings a slider from end to end, for longer than the ears remember.
  async function swing(slider) {
    let isOver = false;
    run("ears.refill(1)").then(() => (isOver = true));
    for (let step = 0; !isOver; step++) {
      await slide(slider, Math.abs(1000 - ((step * 100) % 2000)));
      await run("ears.pass(0.015)");
    }
  }

  async function playSong() {
    await click("Play");
    await run("ears.refill(1)");
  }

  const moves = [
    ["C3", 130.81, "the tongue slides", () => swing("Tongue forward")],
    ["A2", 110, "the tongue rises and falls", () => swing("Tongue up")],
    ["D3", 146.83, "the lips open and shut", () => swing("Lips open")],
    ["B2", 123.47, "a song plays", playSong],
  ];

  await click("Hold the drone");
  await eventually("the drone sounds, with its echo", () => run("ears.hearEcho()"));
  for (const [drone, hertz, what, move] of moves) {
    await click(drone);
    await move();

    // A trained ear notices about 5 cents, which are hundredths of a semitone.
    const cents = (await run("ears.dronePitch()")).map(heard => 1200 * Math.log2(heard / hertz));
    check(`${drone} is within 3 cents while ${what}`, cents, it => Math.abs(it) < 3);
  }
});
