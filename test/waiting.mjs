#!/usr/bin/env node
// Whatever keeps the sound from being ready, a tune waits for it, and nothing else is played late.
import { setTimeout as sleep } from "node:timers/promises";
import { eventually, expect } from "./support/controls.mjs";
import { withTune } from "./support/melody.mjs";

await withTune(async ({ run, click, slide, press, network, shows, open, holdBack, expectWholeTune }) => {
  const isNoticed = () => shows("on its way");
  const isWarned = () => shows("couldn't start");
  const isStill = () => run(`moments.every(it => it.lit < 0 && !it.heard)
    && document.querySelector(".sliders input").value == 570 && !document.querySelector(".singing")`);

  async function expectWaiting() {
    await eventually("the notice shows", isNoticed);
    expect("the picture, the mouth and the voice wait", (await isStill()) && (await shows("Stop")));
  }

  const stops = {
    Stop: () => click("Stop"),
    Record: () => click("Record"),
    "a key": () => press("f", "KeyF"),
    "a golden number": () => click("10"),
    "a slider": () => slide("Lips open", 450),
  };
  for (const [name, stop] of Object.entries(stops)) {
    console.log(`A waiting tune is stopped by ${name}:`);
    await open();
    const letThrough = holdBack();
    await click("Play");
    await expectWaiting();
    await stop();
    await eventually("the voice is off", () => run(`!document.querySelector(".singing")`));
    letThrough();
    await eventually("the notice goes", async () => !(await isNoticed()));
    await sleep(500);
    expect("nothing is played late", await run("moments.every(it => it.lit < 0 && !it.heard)"));
  }

  console.log("A key is pressed first, and the tune is chosen while another waits:");
  await open();
  const letThrough = holdBack();
  const noticedAfter = await run(`new Promise(resolve => {
    const pressed = performance.now();
    document.querySelector(".pad").click();
    setInterval(() => document.body.innerText.includes("on its way") && resolve(performance.now() - pressed), 10);
    setTimeout(resolve, 5000);
  })`);
  expect("the notice shows, but not in the first 300 ms", noticedAfter >= 299);
  for (const button of ["Taps", "Play", "A2", "Sent to you"]) await click(button);
  await sleep(500);
  letThrough();
  await expectWholeTune();

  console.log("The sound has been suspended, as for a call, and is slow to resume:");
  await open();
  await click("Sent to you");
  await eventually("the sound is connected", () => run("!!speakers()"));
  await run(`speakers().suspend().then(() => {
    const allowed = new Promise(resolve => (window.allowSound = resolve));
    speakers().resume = () => allowed.then(() => AudioContext.prototype.resume.call(speakers()));
  })`);
  await click("Play");
  await expectWaiting();
  await run("allowSound()");
  await expectWholeTune();

  console.log("The sound fails while a tune waits, and comes late the next time:");
  await open();
  const fail = holdBack();
  await click("Play");
  await expectWaiting();
  network.drops = () => true;
  fail();
  await eventually("the page warns, and the tune plays on", async () =>
    (await isWarned()) && run("moments.some(it => it.lit == 1)"));
  expect("the notice has gone", !(await isNoticed()));
  await eventually("the voice is off", () => run(`!document.querySelector(".singing")`));
  Object.assign(network, { holds: () => sleep(600), drops: () => false });
  await run("moments.length = 0");
  await click("Play");
  await expectWholeTune();
  expect("the warning has gone", !(await isWarned()));
});
