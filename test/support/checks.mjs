// Reports what a script finds. Anything that isn't as it should be fails the script.
import { setTimeout as sleep } from "node:timers/promises";

export async function eventually(what, isTrue) {
  for (let tries = 0; tries < 80; tries++) {
    if (await isTrue()) return console.log(`ok: ${what}`);
    await sleep(250);
  }
  throw new Error(`This never became true: ${what}`);
}

export function expect(what, passed) {
  console.log(`${passed ? "ok" : "FAILED"}: ${what}`);
  if (!passed) process.exitCode = 1;
}

export function check(what, figures, isRight) {
  expect(`${what}: ${figures.map(it => it.toFixed(2)).join(", ")}`, figures.every(isRight));
}
