#!/usr/bin/env node
// Listens for taps and short notes that come when the built page isn't ready for them: before its
// sound has started, while a phrase is recorded, and while it's busy. slow/taps.mjs goes by real time.
import { setTimeout as sleep } from "node:timers/promises";
import { check } from "./support/check.mjs";
import { ears } from "./support/ears.mjs";
import { apple, eightLayers, shortNote } from "./support/links.mjs";
import { withPage } from "./support/page.mjs";
import { stalls } from "./support/stalls.mjs";

await withPage([...ears, stalls], async (page) => {
  const { ask, expect, click, pixelOf, mouseAt, touchAt, loadAgain, playLoops } = page;
  const isHeard = (note) => `timesOf(${note}).length > 0`;

  async function tapWhileBusy(x, y, device = "mouse") {
    const pixel = await pixelOf(x, y);
    const press = () => (device === "mouse" ? mouseAt("Pressed", pixel) : touchAt("Start", [pixel]));
    const lift = () => (device === "mouse" ? mouseAt("Released", pixel) : touchAt("End", []));
    await Promise.all([ask("stall(150)"), press(), sleep(20).then(lift)]);
  }

  async function expectOnce(what, note) {
    await expect(what, isHeard(note), true);
    await expect("and then it ends", isHeard(note), false);
  }

  for (const [name, link, place, note] of [
    ["two loops", `${apple}${eightLayers}_l-220.-20_l-200.-20`, [30, -20], 74],
    ["a crowd of loops", `${apple}${eightLayers}${"_l-220.-20".repeat(6)}`, [120, -20], 69],
  ]) {
    await playLoops(link);
    await expect(`${name} play`, isHeard(60), true);
    await tapWhileBusy(...place);
    await expectOnce(`a tap on a busy page is heard among ${name}`, note);
  }

  for (const device of ["mouse", "finger"]) {
    await loadAgain(apple);
    await tapWhileBusy(220, 0, device);
    await expectOnce(`the very first tap is heard from a ${device}`, 64);
  }

  await ask("stallWorkers()");
  await click("Sour cherry");
  await tapWhileBusy(-220, 0);
  await click("Apple");
  await tapWhileBusy(30, 0);
  await ask("freeWorkers()");
  await expect("a tap is heard once its phrase has been recorded", isHeard(74), true);
  check(!(await ask(isHeard(60))), "a tap on one phrase isn't played from the next");

  // The last loop is over D5 for 70 ms of each lap, from x = -7 to 7, and its lap is 32 seconds.
  const crossing = `_s2.-250.-20${".0.0".repeat(10)}${".40.0".repeat(12)}${".0.0".repeat(138)}`;
  for (const resting of [1, 5]) {
    await playLoops(shortNote + eightLayers + "_l-220.-20".repeat(resting) + crossing);
    await expect("the loops play", isHeard(60), true);
    await ask("stallBefore(-10, 250)");
    await expectOnce(`one of ${resting + 1} loops sounds a note that it crossed while the page was busy`, 74);
  }
});
