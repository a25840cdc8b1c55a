// Drives the built page. Places are millimeters from the table's middle, and pixels are the window's.
import { setTimeout as sleep } from "node:timers/promises";
import { check } from "./check.mjs";
import { withTab } from "./chromium.mjs";

// Opens the page, and gives `use` its driver. The `preludes` are functions that run in the page
// before its own scripts. The browser is ended after this many `seconds`.
export function withPage(preludes, use, { seconds = 180 } = {}) {
  return withTab(preludes, seconds, async (tab, hide) => {
    const page = { tab, hide, ...driverFor(tab) };
    await page.until(`"hands" in window`);
    await use(page);
  });
}

function driverFor(tab) {
  const ask = async (expression, options) =>
    (await tab("Runtime.evaluate", { expression, returnByValue: true, awaitPromise: true, ...options })).result.value;

  // Calls a function in the page.
  const run = (work, ...values) => ask(`(${work})(...${JSON.stringify(values)})`);

  // If the answer never comes, that ends the script, since its later steps would mean nothing.
  async function until(expression, wanted = true, { what = expression, seconds = 30 } = {}) {
    let found;
    for (let tries = 0; tries < 20 * seconds; tries++) {
      // A question fails if a reload overtakes it.
      found = await ask(expression).catch((error) => error);
      if (found === wanted) return;
      await sleep(50);
    }
    throw new Error(`${what}: wanted ${wanted}, but found ${found}`);
  }

  async function expect(what, expression, wanted) {
    await until(expression, wanted, { what });
    check(true, what);
  }

  const click = (label) =>
    ask(`[...document.querySelectorAll("button")].find((it) => it.innerText === "${label}").click()`);

  // This counts as a person's click, so it can start the sound. It gives the page's time.
  const clickAsPerson = (selector) =>
    ask(`document.querySelector("${selector}").click(); performance.now()`, { userGesture: true });

  const pressKey = (key, code = `Key${key.toUpperCase()}`) => tab("Input.dispatchKeyEvent", { type: "keyDown", key, code });

  // Returns a function from places to pixels, for the view as it is now.
  async function view() {
    const { a, d, e, f } = await ask(`DOMMatrix.fromMatrix(hands.getScreenCTM()).toJSON()`);
    return (x, y) => ({ x: a * x + e, y: d * y + f });
  }

  // These two ask the page nothing, so they keep their timing even while it's busy.
  const mouseAt = (action, pixel, details) =>
    tab("Input.dispatchMouseEvent", { type: `mouse${action}`, ...pixel, button: "left", ...details });
  const touchAt = (action, pixels) => tab("Input.dispatchTouchEvent", { type: `touch${action}`, touchPoints: pixels });

  const pixelOf = async (x, y) => (await view())(x, y);
  const mouse = async (action, x, y) => mouseAt(action, await pixelOf(x, y));

  // `meanwhile` is called just before the lift.
  async function drag(from, to, meanwhile) {
    await mouse("Pressed", ...from);
    await mouse("Moved", ...to);
    await meanwhile?.();
    await mouse("Released", ...to);
  }

  async function tap(x, y) {
    await mouse("Pressed", x, y);
    await mouse("Released", x, y);
  }

  const open = (link) => ask(`location.hash = "${link}"`);

  async function reload() {
    await ask("window.isOld = true");
    await tab("Page.reload");
    await until(`!window.isOld && "hands" in window`);
  }

  // After several fingers and a Page.navigate, Chromium gives a tap no pointer events, so this reloads.
  async function loadAgain(link) {
    await open(link);
    await reload();
  }

  // Opens a link, and plays its loops after a pause. It gives the page's time at that press.
  async function playLoops(link, pause = 0) {
    await loadAgain(link);
    await expect("a link's loops wait to be played", says("Play loops"), true);
    await sleep(pause);
    return clickAsPerson(".toggle");
  }

  return {
    ask, run, until, expect,
    click, clickAsPerson, pressKey, view, pixelOf, mouseAt, touchAt, mouse, drag, tap,
    open, reload, loadAgain, playLoops,
  };
}

// These make questions for `expect`.
export const says = (words) => `document.body.innerText.includes(${JSON.stringify(words)})`;
export const countOf = (selector) => `document.querySelectorAll("${selector}").length`;
export const textsOf = (selector) => `[...document.querySelectorAll("${selector}")].map((it) => it.textContent).join(" ")`;
