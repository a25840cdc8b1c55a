#!/usr/bin/env node
// Plays six loops on sixteen layers, and checks that the sound never skips and the rings keep up.
// It goes by real time, so run it on a machine that's otherwise idle.
//
//     stet build && SITE=site/tmp/site slow/crowd.mjs
import { setTimeout as sleep } from "node:timers/promises";
import { check } from "../test/support/check.mjs";
import { ears } from "../test/support/ears.mjs";
import { apple, sixteenLayers, wiggles } from "../test/support/links.mjs";
import { countOf, withPage } from "../test/support/page.mjs";

// This runs in the page, and gives the usual and the longest wait for a ring to move.
async function timeRing(seconds) {
  const times = [];
  const watcher = new MutationObserver(() => times.push(performance.now()));
  watcher.observe(document.querySelector(".loop"), { attributes: true });
  await new Promise((resolve) => setTimeout(resolve, 1000 * seconds));
  watcher.disconnect();
  const waits = times.slice(1).map((time, i) => time - times[i]).sort((a, b) => a - b);
  return { usual: waits[waits.length >> 1], longest: waits.at(-1) };
}

// This runs in the page too. It presses each loop's pace in turn, until the page is closed.
function keepPressing() {
  let presses = 0;
  setInterval(() => document.querySelectorAll(".pace")[presses++ % 6].click(), 300);
}

const spots = [-70, -50].flatMap((y) => [-100, -90, -80].map((x) => `_l${x}.${y}`));
const resting = spots.join("");
const circling = spots.map((spot) => spot + ".1.0.-1.1.0.-1".repeat(100)).join("");
const slowed = circling.replaceAll("_l", "_s8.");

// Folds that come last cost the most, since each layer is followed back through every tug.
const mostWorked = apple + wiggles(998) + sixteenLayers;

for (const [name, link, meanwhile] of [
  ["resting loops", apple + sixteenLayers + resting],
  ["the longest laps", apple + sixteenLayers + circling],
  ["the longest laps, on the most worked sheet", mostWorked + circling],
  ["the slowest laps, on that sheet", mostWorked + slowed],
  ["laps whose paces keep changing, on that sheet", mostWorked + slowed, keepPressing],
]) {
  await withPage(ears, async (page) => {
    const { ask, run, expect, playLoops } = page;
    await playLoops(link);
    await expect("there are six", countOf(".loop"), 6);
    if (meanwhile) await run(meanwhile);
    await sleep(5000);

    const { peak, silences, skips } = await ask("watchSound(10)");
    const sound = `${name} peak at ${peak.toFixed(2)}, with ${silences} silent blocks and ${skips} skips`;
    check(peak < 1 && silences === 0 && skips === 0, sound);
    if (link.endsWith(resting)) return;

    const { usual, longest } = await run(timeRing, 5);
    check(longest <= 100, `a ring moves every ${usual.toFixed()} ms, and waits ${longest.toFixed()} at most`);
  });
}
