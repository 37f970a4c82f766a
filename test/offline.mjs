#!/usr/bin/env node
// The sound's scripts are fetched at the first press, which may be long after the page has loaded.
import { withPage } from "./support/chromium.mjs";
import { controlsOf, eventually } from "./support/controls.mjs";
import { tapEars } from "./support/ears.mjs";

await withPage(process.env.SITE, tapEars, async (page, network) => {
  const { run, click } = controlsOf(page);
  const isWarned = () => run(`!!document.querySelector(".alert")`);
  await eventually("the page appears", () => run(`!!document.querySelector("#head")`));

  network.drops = () => true;
  await click("Hold the drone");
  await eventually("the page says that the sound couldn't start", isWarned);

  network.drops = () => false;
  await click("8");
  await eventually("the next press starts the voice and its echo", () => run("ears.hearEcho()"));
  await eventually("the whistle is heard", () => run("ears.levels(130.81)[0][7] > -30"));
  await eventually("the warning has gone", async () => !(await isWarned()));
});
