#!/usr/bin/env node
// A tune is stopped while it waits for the sound. Nothing may be played when the sound then comes.
import { setTimeout as sleep } from "node:timers/promises";
import { eventually, expect } from "./support/checks.mjs";
import { melodyOf } from "./support/melody.mjs";
import { withPage } from "./support/page.mjs";

await withPage(async page => {
  const { run, click, slide, press, has, network } = page;
  const { isNoticed, hasNothingPlayed, openTune, expectWaiting, expectWholeTune } = melodyOf(page);

  async function expectNothingLate() {
    await eventually("the notice goes", async () => !(await isNoticed()));
    await sleep(1000);
    expect("nothing is played late", await hasNothingPlayed());
  }

  const stops = {
    Stop: () => click("Stop"),
    Record: () => click("Record"),
    "a key": () => press("f", "KeyF"),
    "a golden number": () => click("10"),
    "a slider": () => slide("Lips open", 450),
  };
  for (const [name, stop] of Object.entries(stops)) {
    console.log(`A waiting tune is stopped by ${name}:`);
    await openTune();
    const letThrough = network.holdBack();
    await click("Play");
    await expectWaiting();
    await stop();
    await eventually("the voice is off", async () => !(await has(".singing")));
    letThrough();
    await expectNothingLate();
  }

  console.log("A waiting tune is stopped by Escape, and then played again:");
  await openTune();
  const letThrough = network.holdBack();
  const places = () => run(`JSON.stringify(
    [...document.querySelectorAll("button, input, #head")].map(it => it.getBoundingClientRect()))`);
  const before = await places();
  await click("Hear it");
  await sleep(1000);
  expect("the page says that the sound is on its way", await isNoticed());
  expect("no control has moved", (await places()) == before);
  await press("Escape");
  letThrough();
  await expectNothingLate();
  await click("Hear it");
  expect("Hear it starts without a wait", await has(".current"));
  await expectWholeTune();
});
