#!/usr/bin/env node
// The sound fails. The page has to warn and play on, and the next press has to bring the sound.
import { readFile, readdir } from "node:fs/promises";
import { join } from "node:path";
import { setTimeout as sleep } from "node:timers/promises";
import { eventually, expect } from "./support/checks.mjs";
import { melodyOf } from "./support/melody.mjs";
import { withPage } from "./support/page.mjs";

// The sound's scripts are fetched at the first press, which may be long after the page has loaded.
// Any of them may be lost then.
const site = process.env.SITE;
const html = await readFile(join(site, "index.html"), "utf8");
const fetchedLater = (await readdir(join(site, "assets"))).filter(name => !html.includes(name));

for (const lost of [fetchedLater, ...fetchedLater.map(name => [name])]) {
  await withPage(async ({ run, click, has, network }) => {
    const hasAlert = () => has(".alert");
    console.log(`Without ${lost.join(" and ")}:`);
    network.lose(url => lost.some(name => url.includes(name)));
    for (const button of ["Hold the drone", "9"]) {
      await click(button);
      await sleep(1000);
    }
    await eventually("there's a voice, or else a warning", async () =>
      (await run("ears.hearVoice()")) != (await hasAlert()));

    network.answerAfter(0);
    await click("8");
    await eventually("the next press brings the voice and its echo", () => run("ears.hearEcho()"));

    // A second voice beside the first would change this level.
    await eventually("the drone is at its usual level", async () =>
      Math.abs((await run("ears.levels(130.81)[0][0]")) + 23.3) < 0.2);
    await eventually("there's no warning", async () => !(await hasAlert()));
  });
}

await withPage(async page => {
  const { run, click, has, network } = page;
  const { isNoticed, isWarned, hears, openTune, expectWaiting, expectWholeTune } = melodyOf(page);

  console.log("The sound fails while a tune waits, and comes late the next time:");
  await openTune();
  const letThrough = network.holdBack();
  await click("Play");
  await expectWaiting();
  network.lose(() => true);
  letThrough();
  await eventually("the page warns, and the tune plays on", async () =>
    (await isWarned()) && run("moments.some(it => it.lit == 1)"));
  expect("the notice has gone", !(await isNoticed()));
  await eventually("the voice is off", async () => !(await has(".singing")));
  network.answerAfter(600);
  await run("moments.length = 0");
  await click("Play");
  await expectWholeTune();
  expect("the warning has gone", !(await isWarned()));

  console.log("The browser suspends the sound, and refuses to resume it until a tune has ended:");
  await openTune({ address: "/?tune=8.500-9.500" });
  await click("Sent to you");
  await eventually("the sound has loaded", () => run("ears.hearEcho()"));
  await run("ears.suspend({ refuses: true })");

  // The page's own timer keeps closer to the tune than this script's could.
  const [text, lit, named] = await run(`new Promise(resolve => {
    document.querySelector("fieldset .play").click();
    const textOf = selector => document.querySelector(selector)?.innerText;
    setTimeout(() => resolve(["body", ".current", "#whistle .note"].map(textOf)), 750);
  })`);
  expect("at 750 ms the page warns, with no notice", text.includes("couldn't start") && !text.includes("on its way"));
  expect("the 9 is lit, and ×9 is named", lit == "9" && named.startsWith("×9 "));
  await eventually("the tune ends", async () => !(await has(".current")));
  await run("allowSound()");
  await click("Hold the drone");
  await eventually("the warning goes, and the speakers get ×9", async () => !(await isWarned()) && hears(9));
});
