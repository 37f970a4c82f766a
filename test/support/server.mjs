// Serves the built site on the loopback address, over a connection that a script can spoil.
import { once } from "node:events";
import { readFile } from "node:fs/promises";
import { createServer } from "node:http";
import { extname, join } from "node:path";
import { setTimeout as sleep } from "node:timers/promises";

const contentTypes = { ".html": "text/html", ".js": "text/javascript", ".mjs": "text/javascript" };

// Nothing that it serves can be cached, so every visit is a first visit.
export async function serve(site) {
  let pause = () => {};
  let isLost = () => false;
  const network = {
    // Answers every request from now on, this many milliseconds late.
    answerAfter(late) {
      pause = () => sleep(late);
      isLost = () => false;
    },

    // Keeps requests waiting, and gives a function that lets them through.
    holdBack() {
      const { promise, resolve } = Promise.withResolvers();
      pause = () => promise;
      return resolve;
    },

    // Loses the requests whose addresses `which` picks, including any that are waiting.
    lose(which) {
      isLost = which;
    },
  };

  const server = createServer(async (request, response) => {
    await pause();
    if (isLost(request.url)) return request.socket.destroy();
    const path = new URL(request.url, "http://127.0.0.1").pathname.replace(/\/$/, "/index.html");
    const body = await readFile(join(site, path)).catch(() => null);
    const type = contentTypes[extname(path)] ?? "text/plain";
    response.writeHead(body ? 200 : 404, { "content-type": type }).end(body);
  });
  await once(server.listen(0, "127.0.0.1"), "listening");
  return { origin: `http://127.0.0.1:${server.address().port}`, network, close: () => server.close() };
}
