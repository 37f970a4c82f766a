#!/usr/bin/env node
// Measures what Soften the whistle does to the whistle and the drone, in each ear, after the echo.
import { check, eventually } from "./support/checks.mjs";
import { withPage } from "./support/page.mjs";

const [c3, d3] = [130.81, 146.83];
const near = wanted => heard => Math.abs(heard - wanted) < 0.2;

await withPage(async ({ run, click, slide, keyDown, has, readoutSays }) => {
  const soften = decibels => slide("Soften the whistle", decibels);

  // For each ear, the levels of the harmonics once the note has been held for 2 seconds.
  async function held(drone) {
    await run("ears.refill(2)");
    return run(`ears.levels(${drone})`);
  }

  function checkFalls(what, before, after, overtone, falls) {
    const fall = n => before.map((levels, ear) => levels[n - 1] - after[ear][n - 1]);
    check(`${what}: ×${overtone} falls by ${falls.whistle} dB`, fall(overtone), near(falls.whistle));
    check(`${what}: the drone falls by ${falls.drone} dB`, fall(1), near(falls.drone));
  }

  await click("Hold the drone");
  await click("8");
  await eventually("the drone sounds, with its echo", () => run("ears.hearEcho()"));
  const plain = await held(c3);
  check("at 0, ×8 is 2.6 dB above the drone", plain.map(levels => levels[7] - levels[0]), near(2.6));

  const steady = await run("ears.sharpestBend()");
  await soften(6);
  await run("ears.pass(0.2)");
  const bends = (await run("ears.sharpestBend()")).map((bend, ear) => bend / steady[ear]);
  check("the move bends the wave little more than the note does", bends, it => it < 1.5);
  checkFalls("at 6", plain, await held(c3), 8, { whistle: 6, drone: 0 });

  await soften(12);
  const softest = await held(c3);
  checkFalls("at 12", plain, softest, 8, { whistle: 12, drone: 0 });
  const margins = softest.map(levels => levels[7] - Math.max(levels[6], levels[8]));
  await eventually("the page says 15 dB", () => readoutSays("and 15 dB above"));
  check("each ear still hears that margin", margins, it => 15 <= it && it < 16);

  await soften(0);
  checkFalls("back at 0", plain, await held(c3), 8, { whistle: 0, drone: 0 });

  // The drone is still held, so the song's last note carries on while it's measured.
  await click("Play");
  await eventually("the song is under way", () => has(".current:nth-child(n + 3)"));
  await soften(4);
  await run("ears.pass(10)");
  await eventually("the song ends", async () => !(await has(".roll .current")));
  checkFalls("a song at 4", plain, await held(c3), 8, { whistle: 4, drone: 0 });

  await click("Hold the drone");
  await soften(5);
  await click("D3");
  await run(`document.querySelector("#softening").focus()`);
  await keyDown("f", "KeyF");
  await eventually("F is named", () => readoutSays("×9 = E6"));
  const softKey = await held(d3);
  await slide("Volume", 35);
  checkFalls("half the volume", softKey, await held(d3), 9, { whistle: 12, drone: 12 });
  await slide("Volume", 70);
  await soften(0);
  checkFalls("a key at 5", await held(d3), softKey, 9, { whistle: 5, drone: 0 });
});
