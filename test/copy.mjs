#!/usr/bin/env node
// Does the same random things twice on the built page. The first time, its address keeps up. The
// second time, the address is stuck and the clipboard is slow, and Copy link must still give the same.
import { setTimeout as sleep } from "node:timers/promises";
import { check } from "./support/check.mjs";
import { apple, sweep } from "./support/links.mjs";
import { withPage } from "./support/page.mjs";
import { randomFrom } from "./support/random.mjs";

// This runs in the page. The browser takes no more changes of address, and never answers a copy.
function fallBehind() {
  history.replaceState = () => {};
  navigator.clipboard.writeText = (text) => new Promise(() => (window.copied = text));
}

await withPage([], async (page) => {
  const { ask, run, drag, loadAgain } = page;
  const press = (selector) => ask(`document.querySelector(\`${selector}\`)?.click()`);

  // `look` is called in the middle of a drag, which counts as far as it has got.
  const dragWith = (tool, from, to) => async (look) => {
    await press(`.tools button:nth-child(${tool})`);
    await drag(from, to, look);
  };

  const button = (selector) => (look) => press(selector).then(look);
  const kinds = [
    dragWith(1, [60, -20], [70, -20]),
    dragWith(2, [0, 100], [0, 60]),
    ...["[aria-label=Undo]", "[aria-label=Redo]", ".pace", ".remove"].map(button),
  ];
  const below = randomFrom(1);
  const steps = Array.from({ length: 30 }, () => kinds[below(kinds.length)]);
  const start = apple + `_l${sweep()}`.repeat(6);

  await loadAgain(start);
  const wanted = [];
  for (const step of steps) {
    await step(() => {});
    await sleep(200);
    wanted.push(await ask("location.href"));
  }

  await loadAgain(start);
  await run(fallBehind);
  const faults = [];
  for (const [i, step] of steps.entries()) {
    await step(() => press("[aria-label='Copy link']"));
    const copied = await ask("copied");
    if (copied !== wanted[i]) faults.push(`step ${i + 1} copied ${copied}, and not ${wanted[i]}`);
  }
  check(faults.length === 0, faults[0] ?? `${steps.length} links had what was on the table, in ${new Set(wanted).size} states`);
});
