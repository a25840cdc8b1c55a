#!/usr/bin/env node
// Taps folded dough while loops play, and sends a loop over a short note, and listens for each of
// them. It goes by real time, so run it on a machine that's otherwise idle.
//
//     stet build && SITE=site/tmp/site slow/taps.mjs
import { setTimeout as sleep } from "node:timers/promises";
import { check } from "../test/support/check.mjs";
import { ears, spellsOf } from "../test/support/ears.mjs";
import { apple, eightLayers, shortNote, sweep } from "../test/support/links.mjs";
import { withPage } from "../test/support/page.mjs";

const d5 = 74;

// This runs in the page. It notes when each tap began and ended, and what it counted.
function watchTaps() {
  window.taps = [];
  addEventListener("pointerdown", (event) => taps.push({ pressed: event.timeStamp }), true);
  addEventListener("pointerup", (event) => (taps.at(-1).lifted = event.timeStamp), true);
  new MutationObserver(() => {
    const count = document.querySelector(".touch text");
    if (count) taps.at(-1).count = count.textContent;
  }).observe(hands, { childList: true });
}

for (const length of [60, 20]) {
  await withPage(ears, async (page) => {
    const { ask, run, click, pixelOf, mouseAt, playLoops } = page;
    await playLoops(`${apple}${eightLayers}_l-220.-20_l-200.-20`);
    await click("Touch");
    await sleep(2000);
    await run(watchTaps);
    const pixel = await pixelOf(30, -20);

    async function tapAway() {
      for (let i = 0; i < 40; i++) {
        await Promise.all([mouseAt("Pressed", pixel), sleep(length).then(() => mouseAt("Released", pixel))]);
        await sleep(900 + ((i * 137) % 200));
      }
    }

    const spells = await spellsOf(page, d5, tapAway());
    const taps = await ask("taps");
    const belongsTo = (tap, spell) => spell.from > tap.pressed - 50 && spell.to < tap.lifted + 500;
    const heard = taps.filter((tap) => tap.count === "8" && spells.some((it) => belongsTo(tap, it))).length;
    check(heard === 40, `${heard} of 40 taps of ${length} ms counted 8 and sounded D5`);
    const strays = spells.filter((it) => !taps.some((tap) => belongsTo(tap, it))).length;
    check(strays === 0, `${strays} sounded on for over half a second`);
  });
}

await withPage(ears, async (page) => {
  const { playLoops } = page;
  const start = await playLoops(`${shortNote}${eightLayers}_l-220.-20_l${sweep(-20)}`);
  const spells = await spellsOf(page, d5, sleep(60_000));
  const laps = new Set(spells.map((it) => Math.floor((it.from - start) / 2000))).size;
  check(laps === 30, `a loop sounded its short note in ${laps} laps of 30`);
});
