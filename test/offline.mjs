#!/usr/bin/env node
// The sound's scripts are fetched at the first press, which may be long after the page has loaded.
// Whichever of them are lost then, a press with the connection back has to bring the whole sound.
import { readFile, readdir } from "node:fs/promises";
import { join } from "node:path";
import { setTimeout as sleep } from "node:timers/promises";
import { withPage } from "./support/chromium.mjs";
import { controlsOf, eventually } from "./support/controls.mjs";
import { tapEars } from "./support/ears.mjs";

const site = process.env.SITE;
const html = await readFile(join(site, "index.html"), "utf8");
const fetchedLater = (await readdir(join(site, "assets"))).filter(name => !html.includes(name));

for (const lost of [fetchedLater, ...fetchedLater.map(name => [name])]) {
  await withPage(site, tapEars, async (page, network) => {
    const { run, click } = controlsOf(page);
    const isWarned = () => run(`!!document.querySelector(".alert")`);
    await eventually("the page appears", () => run(`!!document.querySelector("#head")`));

    console.log(`Without ${lost.join(" and ")}:`);
    network.drops = url => lost.some(name => url.includes(name));
    for (const button of ["Hold the drone", "9"]) {
      await click(button);
      await sleep(1000);
    }
    await eventually("there's a voice, or else a warning", async () =>
      (await run("ears.hearVoice()")) != (await isWarned()));

    network.drops = () => false;
    await click("8");
    await eventually("the next press brings the voice and its echo", () => run("ears.hearEcho()"));

    // A second voice beside the first would change this level.
    await eventually("the drone is at its usual level", async () =>
      Math.abs((await run("ears.levels(130.81)[0][0]")) + 23.3) < 0.2);
    await eventually("there's no warning", async () => !(await isWarned()));
  });
}
