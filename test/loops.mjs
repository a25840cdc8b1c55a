#!/usr/bin/env node
// Leaves loops on the built page, and listens to them in real time. slow/crowd.mjs listens harder.
import { setTimeout as sleep } from "node:timers/promises";
import { check } from "./support/check.mjs";
import { ears } from "./support/ears.mjs";
import { apple, sixteenLayers } from "./support/links.mjs";
import { textsOf, withPage } from "./support/page.mjs";

await withPage(ears, async (page) => {
  const { ask, expect, click, pressKey, mouse, drag, tap, loadAgain, playLoops } = page;
  await click("Loop");
  await tap(-220, 0);
  await tap(120, 0);
  await sleep(3000);
  await expect("two resting loops outlast the echo", "hear()", "60 69");
  await mouse("Pressed", 30, 0);
  await expect("a finger is heard with them", "hear()", "60 69 74");
  await pressKey("Escape", "Escape");
  await mouse("Released", 30, 0);

  await click("Fold");
  await drag([-200, 0], [200, 0]);
  await expect("a fold changes what they play", "hear()", "67 69");
  await click("Sour cherry");
  await expect("and so does a new phrase", "hear()", "69 72");
  await click("Pause loops");
  await expect("paused loops are silent", "hear()", "silence");

  // This loop spends two seconds on C4, and then two on E5.
  const wait = ".0.0".repeat(20);
  await playLoops(`${apple}_l-220.0${wait}.170.0${wait}`);
  for (const note of ["60", "76", "60"]) await expect("a moving loop plays what it passes", "hear()", note);

  await loadAgain(apple + sixteenLayers);
  await click("Loop");
  for (const y of [-70, -50]) for (const x of [-100, -90, -80]) await tap(x, y);
  await expect("six loops count sixteen layers each", textsOf(".loop .layers"), "16 16 16 16 16 16");
  await sleep(2000);
  const { peak, quietest } = await ask("watchSound(10)");
  check(peak < 1 && quietest >= 0.02, `96 voices had peaks from ${quietest.toFixed(2)} to ${peak.toFixed(2)}`);

  await click("Pause loops");
  await expect("a paused crowd is silent too", "hear()", "silence");
});
