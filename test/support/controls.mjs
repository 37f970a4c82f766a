// Works the page's controls and reports what's found, for the scripts that listen to it.
import { setTimeout as sleep } from "node:timers/promises";

export async function eventually(what, isTrue) {
  for (let tries = 0; tries < 80; tries++) {
    if (await isTrue()) return console.log(`ok: ${what}`);
    await sleep(250);
  }
  throw new Error(`This never became true: ${what}`);
}

export function expect(what, passed) {
  console.log(`${passed ? "ok" : "FAILED"}: ${what}`);
  if (!passed) process.exitCode = 1;
}

export function check(what, figures, isRight) {
  expect(`${what}: ${figures.map(it => it.toFixed(2)).join(", ")}`, figures.every(isRight));
}

export function controlsOf(page) {
  const options = { returnByValue: true, userGesture: true, awaitPromise: true };
  const run = async expression =>
    (await page("Runtime.evaluate", { expression, ...options })).result.value;
  const labeled = (tag, text) =>
    `[...document.querySelectorAll("${tag}")].find(it => it.textContent.trim() == "${text}")`;
  const click = text => run(`${labeled("button", text)}.click()`);
  const slide = (text, value) => run(`{
    const slider = ${labeled("label", text)}?.control ?? document.querySelector('[aria-label="${text}"]');
    slider.value = ${value};
    slider.dispatchEvent(new Event("input", { bubbles: true }));
  }`);
  async function press(key, code = key) {
    for (const type of ["keyDown", "keyUp"]) await page("Input.dispatchKeyEvent", { type, key, code });
  }
  return { run, click, slide, press };
}
