#!/usr/bin/env node
// Copies a link after so quick a run of Undo and Redo that the built page's address lags.
//
//     stet build && SITE=site/tmp/site slow/copy.mjs
import { setTimeout as sleep } from "node:timers/promises";
import { apple, sweep } from "../test/support/links.mjs";
import { textsOf, withPage } from "../test/support/page.mjs";

// This runs in the page, and presses a button this many times.
async function press(selector, times) {
  for (let i = 0; i < times; i++) {
    document.querySelector(selector).click();
    await new Promise((resolve) => setTimeout(resolve, 5));
  }
}

// This runs in the page too, and keeps what's copied.
function keepCopies() {
  navigator.clipboard.writeText = async (text) => (window.copied = text);
}

await withPage([keepCopies], async (page) => {
  const { ask, run, expect, loadAgain } = page;
  for (let tries = 0; tries < 3; tries++) {
    await loadAgain(`${apple}_l${sweep()}`);
    await run(press, ".pace", 200);
    await sleep(11_000);
    for (const [label, times] of [["Undo", 200], ["Redo", 22], ["Copy link", 1]]) {
      await run(press, `[aria-label='${label}']`, times);
    }
    await expect("the list says a quarter speed", textsOf(".pace"), "1/4 speed");
    await expect("and so does the link", "copied", `${await ask("location.origin")}/#${apple}_s4.${sweep()}`);
  }
});
