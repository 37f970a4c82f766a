// Works the page's controls, and reads what it shows.
export function controlsOf(command) {
  const options = { returnByValue: true, userGesture: true, awaitPromise: true };
  const run = async expression =>
    (await command("Runtime.evaluate", { expression, ...options })).result.value;
  const labeled = (tag, text) =>
    `[...document.querySelectorAll("${tag}")].find(it => it.textContent.trim() == "${text}")`;
  const click = text => run(`${labeled("button", text)}.click()`);
  const slide = (text, value) => run(`{
    const slider = ${labeled("label", text)}?.control ?? document.querySelector('[aria-label="${text}"]');
    slider.value = ${value};
    slider.dispatchEvent(new Event("input", { bubbles: true }));
  }`);

  const keyEvent = type => (key, code = key) => command("Input.dispatchKeyEvent", { type, key, code });
  const [keyDown, keyUp] = ["keyDown", "keyUp"].map(keyEvent);
  async function press(key, code) {
    await keyDown(key, code);
    await keyUp(key, code);
  }

  const has = selector => run(`!!document.querySelector("${selector}")`);
  const shows = text => run(`document.body.innerText.includes("${text}")`);
  const readoutSays = text => run(`document.querySelector("#whistle").textContent.includes("${text}")`);
  return { run, click, slide, keyDown, keyUp, press, has, shows, readoutSays };
}
