// Opens the built page in Chromium, with its speakers tapped.
import { eventually } from "./checks.mjs";
import { withTab } from "./chromium.mjs";
import { controlsOf } from "./controls.mjs";
import { tapSpeakers } from "./ears.mjs";
import { serve } from "./server.mjs";

// Passes `steps` the page's controls, its `network`, and `visit`, which opens an address afresh.
export const withPage = steps => withTab(async command => {
  const { origin, network, close } = await serve(process.env.SITE);
  const controls = controlsOf(command);

  // The old page is emptied first, so that it can't be taken for the new one.
  async function visit(address) {
    await controls.run("document.body.replaceChildren()");
    await command("Page.navigate", { url: origin + address });
    await eventually("the page appears", () => controls.has("#head"));
  }

  try {
    await command("Page.enable");
    await command("Page.addScriptToEvaluateOnNewDocument", { source: `(${tapSpeakers})()` });
    await visit("/");
    await steps({ ...controls, origin, network, visit });
  } finally {
    close();
  }
});
