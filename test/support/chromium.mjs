// Drives Chromium over its debugging pipe.
import { spawn, spawnSync } from "node:child_process";
import { once } from "node:events";
import { mkdtemp, rm } from "node:fs/promises";
import { tmpdir } from "node:os";
import { join } from "node:path";

function launch(profile) {
  const names = [process.env.CHROME, process.env.CHROME_PATH, "chromium", "google-chrome"];
  const program = names.find(name => name && !spawnSync(name, ["--version"]).error);
  const flags = ["--headless", "--no-sandbox", "--mute-audio", "--remote-debugging-pipe"];
  return spawn(program, [...flags, "--window-size=1280,1000", `--user-data-dir=${profile}`], {
    stdio: ["ignore", "ignore", "ignore", "pipe", "pipe"],
    timeout: 120_000,
  });
}

// Gives a function that sends one command of the DevTools protocol, and waits for its answer.
function connect(browser) {
  const waiting = [];
  let unread = "";
  browser.stdio[4].setEncoding("utf8").on("data", text => {
    const messages = (unread + text).split("\0");
    unread = messages.pop();
    for (const message of messages.map(json => JSON.parse(json))) waiting[message.id]?.(message);
  });

  return async (method, params, sessionId) => {
    const reply = new Promise(resolve => waiting.push(resolve));
    const id = waiting.length - 1;
    browser.stdio[3].write(JSON.stringify({ id, method, params, sessionId }) + "\0");
    const { result, error } = await reply;
    if (error || result.exceptionDetails) throw new Error(JSON.stringify(error ?? result));
    return result;
  };
}

// Opens a blank tab in a new browser, and passes `steps` a function that sends it a command.
export async function withTab(steps) {
  const profile = await mkdtemp(join(tmpdir(), "listen-"));
  const browser = launch(profile);
  const exited = once(browser, "exit");
  const send = connect(browser);
  try {
    const { targetId } = await send("Target.createTarget", { url: "about:blank" });
    const { sessionId } = await send("Target.attachToTarget", { targetId, flatten: true });
    await steps((method, params) => send(method, params, sessionId));
  } finally {
    send("Browser.close");
    await exited;
    await rm(profile, { recursive: true, force: true, maxRetries: 10 });
  }
}
