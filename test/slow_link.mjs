#!/usr/bin/env node
// The sound's scripts are fetched at the first press. However late they come, a tune has to be
// heard from its first note.
import { setTimeout as sleep } from "node:timers/promises";
import { eventually, expect } from "./support/controls.mjs";
import { withTune } from "./support/melody.mjs";

await withTune(async ({ run, click, press, shows, open, holdBack, expectWholeTune }) => {
  for (const late of [600, 2000]) {
    console.log(`With every answer ${late} ms late:`);
    await open(late);
    await click("Hear it");
    await expectWholeTune();
  }

  console.log("With the sound held back, and Escape pressed:");
  await open();
  const letThrough = holdBack();
  const places = () => run(`JSON.stringify(
    [...document.querySelectorAll("button, input, #head")].map(it => it.getBoundingClientRect()))`);
  const before = await places();
  await click("Hear it");
  await sleep(1000);
  expect("the page says that the sound is on its way", await shows("on its way"));
  expect("no control has moved", (await places()) == before);
  await press("Escape");
  letThrough();
  await eventually("the notice goes", async () => !(await shows("on its way")));
  await sleep(1000);
  expect("nothing plays", await run("moments.every(it => it.lit < 0 && !it.heard)"));
  await click("Hear it");
  expect("Hear it starts without a wait", await run(`!!document.querySelector(".current")`));
  await expectWholeTune();
});
