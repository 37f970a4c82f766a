#!/usr/bin/env node
// Page tests can't hear. This plays the built page in Chromium, taps what reaches the speakers,
// echo and all, and holds that sound to the rules.
import { eventually } from "./support/checks.mjs";
import { withPage } from "./support/page.mjs";

await withPage(async ({ run, click, slide, has, visit }) => {
  const peak = (low, high) => run(`ears.peak(${low}, ${high})`);

  async function hears(drone, overtone) {
    const harmonic = n => peak((n - 0.5) * drone, (n + 0.5) * drone);
    const [low, below, above] = await Promise.all([1, overtone - 1, overtone + 1].map(harmonic));
    const whistle = await peak(3.5 * drone, 20_000);
    return Math.abs(low.hertz - drone) < 1.5
      && Math.abs(whistle.hertz - overtone * drone) < 1.5
      && whistle.decibels > Math.max(below.decibels + 8, above.decibels + 8, -45);
  }

  await click("Hold the drone");
  await eventually("C3 sounds with its 8th overtone", () => hears(130.81, 8));
  await slide("Tongue forward", 730);
  await eventually("the tongue picks the 10th, over the same drone", () => hears(130.81, 10));
  await click("A2");
  await eventually("another drone takes the whistle with it", () => hears(110, 10));

  await slide("Lips open", 0);
  await eventually("closed lips leave only a hum, at the same pitch", async () => {
    const [hum, rest] = [await peak(20, 20_000), await peak(600, 20_000)];
    return Math.abs(hum.hertz - 110) < 1.5 && hum.decibels > -60 && rest.decibels < -80;
  });

  const isSilent = async () => (await peak(20, 20_000)).decibels < -120;
  await slide("Volume", 0);
  await eventually("no volume brings silence", isSilent);
  await slide("Volume", 100);
  await eventually("full volume brings the hum back", async () => !(await isSilent()));
  await click("Hold the drone");
  await eventually("letting go brings silence", isSilent);

  // The breaths outlast the echo.
  await visit("/?tune=0.1000-8.4000-0.4000-0.4000-10.4000&drone=D3");
  await eventually("the link opens", () => has(".breath"));
  await click("Hear it");
  await eventually("a note sounds after a breath, over its drone", () => hears(146.83, 8));
  await eventually("a breath brings silence, while the tune plays on", async () =>
    (await isSilent()) && has(".current .breath"));
  await eventually("the drone comes back at the same pitch", () => hears(146.83, 10));
});
