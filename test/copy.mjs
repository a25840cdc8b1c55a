#!/usr/bin/env node
// Does the same random things twice on the built page. The first time, its address keeps up. The
// second time, the address is stuck and the clipboard is slow, and Copy link must still give the same.
import { setTimeout as sleep } from "node:timers/promises";
import { withPage } from "./support/chromium.mjs";
import { stepsFor } from "./support/ears.mjs";
import { apple } from "./support/pictures.mjs";

// This runs in the page. The browser takes no more changes of address, and never answers a copy.
function fallBehind() {
  history.replaceState = () => {};
  navigator.clipboard.writeText = (text) => new Promise(() => (window.copied = text));
}

await withPage(() => {}, async (tab) => {
  const { ask, expect, mouse, loadAgain } = stepsFor(tab);
  const press = (selector) => ask(`document.querySelector(\`${selector}\`)?.click()`);

  // `look` is called in the middle of a drag, which counts as far as it has got.
  const drag = (tool, from, to) => async (look) => {
    await press(`.tools button:nth-child(${tool})`);
    await mouse("Pressed", ...from);
    await mouse("Moved", ...to);
    await look();
    await mouse("Released", ...to);
  };

  const button = (selector) => (look) => press(selector).then(look);
  const kinds = [
    drag(1, [60, -20], [70, -20]),
    drag(2, [0, 100], [0, 60]),
    ...["[aria-label=Undo]", "[aria-label=Redo]", ".pace", ".remove"].map(button),
  ];
  let seed = 1;
  const steps = Array.from({ length: 30 }, () => kinds[(seed = (seed * 48271) % 2147483647) % kinds.length]);
  const start = apple + `_l-200.0${".20.0".repeat(20)}`.repeat(6);

  await expect("the page loads", `"hands" in window`, true);
  await loadAgain(start);
  const wanted = [];
  for (const step of steps) {
    await step(() => {});
    await sleep(200);
    wanted.push(await ask("location.href"));
  }

  await loadAgain(start);
  await ask(`(${fallBehind})()`);
  for (const [i, step] of steps.entries()) {
    await step(() => press("[aria-label='Copy link']"));
    const copied = await ask("copied");
    if (copied !== wanted[i]) throw new Error(`step ${i + 1} copied another state: wanted ${wanted[i]}, but found ${copied}`);
  }
  console.log(`ok: ${steps.length} links had what was on the table, in ${new Set(wanted).size} states`);
});
