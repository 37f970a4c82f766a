#!/usr/bin/env node
// An overtone's margin is proved of its levels. This measures it in each ear, after the echo.
import { check, eventually } from "./support/checks.mjs";
import { withPage } from "./support/page.mjs";

// A glide, and then the echo of the note before, are over in this many seconds.
const settling = 2.2;

// Each drone, with the golden number that has the least to spare over it. ×17 over A2 has nothing
// to spare, at 8.0 dB, so only the probe's bound holds for that.
const narrowest = [["A2", 110, 16], ["B2", 123.47, 17], ["C3", 130.81, 16], ["D3", 146.83, 14]];

const spread = levels => Math.max(...levels) - Math.min(...levels);

await withPage(async ({ run, click, readoutSays }) => {
  await click("Taps");
  await eventually("a press connects the echo, with the voice off", () => run("ears.hearEcho()"));

  // What follows the voice is linear, so this bounds what it does to any mouth's margin.
  for (const [drone, hertz] of narrowest) {
    const ears = await run(`ears.probe(${hertz}, ${settling})`);
    check(`${drone} arrives at its own level`, ears.map(levels => levels[0]), it => Math.abs(it + 40) < 0.1);
    check(`equal harmonics of ${drone} arrive within 0.1 dB`, ears.map(spread), it => it < 0.1);
  }

  // With no echo at all, those would pass too.
  const between = await run(`ears.probe(117, ${settling})`);
  check("the echo still colors a pitch that's no drone's", between.map(spread), it => it > 0.5);

  await click("Hold the drone");
  for (const [drone, hertz, overtone] of narrowest) {
    await click(drone);
    await click(overtone);
    await eventually(`×${overtone} is named over ${drone}, at 8 dB`, async () =>
      (await readoutSays(`×${overtone} `)) && readoutSays("and 8 dB above"));
    await run(`ears.refill(${settling})`);
    const margins = (await run(`ears.levels(${hertz})`))
      .map(levels => levels[overtone - 1] - Math.max(levels[overtone - 2], levels[overtone]));
    check("each ear hears those 8 dB", margins, it => 8 <= it && it < 9);
  }
});
