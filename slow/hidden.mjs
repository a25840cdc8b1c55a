#!/usr/bin/env node
// Leaves loops with long silences in hidden tabs, side by side, and listens for each of their laps.
// Chromium slows a quiet tab's timers further after five minutes, so this takes about thirteen.
//
//     stet build && SITE=site/tmp/site slow/hidden.mjs
import { setTimeout as sleep } from "node:timers/promises";
import { check } from "../test/support/check.mjs";
import { ears, spellsOf } from "../test/support/ears.mjs";
import { apple, eightLayers } from "../test/support/links.mjs";
import { withPage } from "../test/support/page.mjs";

// Each of these leaves D5 for bare cloth, and waits there for the rest of its lap. Times are in seconds.
const away = (wait) => `_s8.0.0${".0.15".repeat(20)}${".0.0".repeat(10 * wait)}`;
const folded = `_s8.0.-20${".0.-15".repeat(20)}${".0.0".repeat(40)}`;

await Promise.all(
  [
    ["a lap of 48 s", apple + away(4), { lap: 48, laps: 10, lasts: [8, 9] }],
    ["the longest lap", apple + away(28), { lap: 240, laps: 4, lasts: [8, 9] }],
    ["a crowd", apple + eightLayers + folded.repeat(6), { lap: 48, laps: 10, lasts: [0.7, 1.7] }],
  ].map(([name, link, { lap, laps, lasts }], turn) => {
    const seconds = lap * (laps - 1) + 12;
    return withPage(ears, async (page) => {
      const { hide, expect, playLoops } = page;

      // They start one at a time, so that none is slow to start its sound.
      const start = await playLoops(link, 5000 * (turn + 1));
      const listening = spellsOf(page, 74, sleep(1000 * seconds));
      await sleep(1000);
      await hide();
      await expect("the tab is hidden", "document.hidden", true);

      const spells = (await listening).map((it) => [(it.from - start) / 1000, (it.to - it.from) / 1000]);
      const isRight = ([began, length], i) => Math.abs(began - i * lap) <= 0.5 && lasts[0] <= length && length <= lasts[1];
      const hasKeptTime = spells.length === laps && spells.every(isRight);
      const times = spells.map(([began, length]) => `${began.toFixed(1)} for ${length.toFixed(1)}`);
      check(hasKeptTime, `${name} came in at ${times.join(", ")}`);
    }, { seconds: seconds + 60 });
  }),
);
