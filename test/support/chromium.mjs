// Serves the built site on the loopback address, and drives Chromium over its debugging pipe.
import { spawn, spawnSync } from "node:child_process";
import { once } from "node:events";
import { mkdtemp, readFile, rm } from "node:fs/promises";
import { createServer } from "node:http";
import { tmpdir } from "node:os";
import { extname, join } from "node:path";

const contentTypes = { ".html": "text/html", ".js": "text/javascript", ".mjs": "text/javascript" };

async function serve(site, network) {
  const server = createServer(async (request, response) => {
    await network.holds(request.url);
    if (network.drops(request.url)) return request.socket.destroy();
    const path = new URL(request.url, "http://127.0.0.1").pathname.replace(/\/$/, "/index.html");
    const body = await readFile(join(site, path)).catch(() => null);
    const type = contentTypes[extname(path)] ?? "text/plain";
    response.writeHead(body ? 200 : 404, { "content-type": type }).end(body);
  });
  await once(server.listen(0, "127.0.0.1"), "listening");
  return server;
}

function launch(profile) {
  const names = [process.env.CHROME, process.env.CHROME_PATH, "chromium", "google-chrome"];
  const program = names.find(name => name && !spawnSync(name, ["--version"]).error);
  const flags = ["--headless", "--no-sandbox", "--mute-audio", "--remote-debugging-pipe"];
  return spawn(program, [...flags, "--window-size=1280,1000", `--user-data-dir=${profile}`], {
    stdio: ["ignore", "ignore", "ignore", "pipe", "pipe"],
    timeout: 120_000,
  });
}

// Gives a function that sends one command of the DevTools protocol, and waits for its answer.
function connect(browser) {
  const waiting = [];
  let unread = "";
  browser.stdio[4].setEncoding("utf8").on("data", text => {
    const messages = (unread + text).split("\0");
    unread = messages.pop();
    for (const message of messages.map(json => JSON.parse(json))) waiting[message.id]?.(message);
  });

  return async (method, params, sessionId) => {
    const reply = new Promise(resolve => waiting.push(resolve));
    const id = waiting.length - 1;
    browser.stdio[3].write(JSON.stringify({ id, method, params, sessionId }) + "\0");
    const { result, error } = await reply;
    if (error || result.exceptionDetails) throw new Error(JSON.stringify(error ?? result));
    return result;
  };
}

// Opens the site with `prepare` run before its own scripts, and passes `steps` a way to command it.
// `steps` also gets the network, whose `drops` it can replace to choose which requests are lost,
// and whose `holds` it can replace to keep a request waiting for a promise.
export async function withPage(site, prepare, steps) {
  const network = { drops: () => false, holds: () => {} };
  const server = await serve(site, network);
  const profile = await mkdtemp(join(tmpdir(), "listen-"));
  const browser = launch(profile);
  const exited = once(browser, "exit").then(() => server.close());
  const send = connect(browser);
  try {
    const { targetId } = await send("Target.createTarget", { url: "about:blank" });
    const { sessionId } = await send("Target.attachToTarget", { targetId, flatten: true });
    const page = (method, params) => send(method, params, sessionId);
    await page("Page.enable");
    await page("Page.addScriptToEvaluateOnNewDocument", { source: `(${prepare})()` });
    await page("Page.navigate", { url: `http://127.0.0.1:${server.address().port}/` });
    await steps(page, network);
  } finally {
    send("Browser.close");
    await exited;
    await rm(profile, { recursive: true, force: true, maxRetries: 10 });
  }
}
