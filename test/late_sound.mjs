#!/usr/bin/env node
// The sound comes late. The page has to say so, a tune has to be heard from its first note, and a
// key for what's left of its own.
import { setTimeout as sleep } from "node:timers/promises";
import { eventually, expect } from "./support/checks.mjs";
import { melodyOf } from "./support/melody.mjs";
import { withPage } from "./support/page.mjs";

await withPage(async page => {
  const { run, click, keyDown, keyUp, has, readoutSays, network } = page;
  const { isNoticed, hears, openTune, expectWaiting, expectWholeTune } = melodyOf(page);

  for (const late of [600, 2000]) {
    console.log(`With every answer ${late} ms late:`);
    await openTune({ late });
    await click("Hear it");
    await expectWholeTune();
  }

  console.log("A key is pressed first, and the tune is chosen while another waits:");
  await openTune();
  const letThrough = network.holdBack();
  const noticedAfter = await run(`new Promise(resolve => {
    const pressed = performance.now();
    document.querySelector(".pad").click();
    setInterval(() => document.body.innerText.includes("on its way") && resolve(performance.now() - pressed), 10);
    setTimeout(resolve, 5000);
  })`);
  expect("the notice shows, but not in the first 300 ms", noticedAfter >= 299);
  for (const button of ["Taps", "Play", "A2", "Sent to you"]) await click(button);
  await sleep(500);
  letThrough();
  await expectWholeTune();

  console.log("A key is held down until the sound comes:");
  await openTune({ address: "/" });
  const deliver = network.holdBack();
  await keyDown("f", "KeyF");
  await sleep(1000);
  expect("the page names ×9, and says that the sound is on its way", (await readoutSays("×9 ")) && (await isNoticed()));
  deliver();
  await eventually("the notice goes, and the speakers get ×9", async () => !(await isNoticed()) && hears(9));
  await keyUp("f", "KeyF");
  await sleep(1000);
  expect("the voice is off a second after the key is let go", !(await has(".singing")));

  console.log("The sound has been suspended, as for a call, and is slow to resume:");
  await openTune();
  await click("Sent to you");
  await eventually("the sound is connected", () => run("ears.hearVoice()"));
  await run("ears.suspend()");
  await click("Play");
  await expectWaiting();
  await run("allowSound()");
  await expectWholeTune();
});
