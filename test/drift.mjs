#!/usr/bin/env node
// Loops wait for whatever the page's own thread is doing. So this takes that thread's time for each
// thing that gives a drifting finger a new course, on a bare row of a worked sheet, with and without
// one. Other programs don't add to that time. slow/drift.mjs goes by the clock.
import { setTimeout as sleep } from "node:timers/promises";
import { check } from "./support/check.mjs";
import { apple, sixteenLayers, wiggles } from "./support/links.mjs";
import { countOf, withPage } from "./support/page.mjs";
import { stalls } from "./support/stalls.mjs";

const worked = (pairs) => apple + wiggles(pairs) + sixteenLayers;

await withPage([stalls], async (page) => {
  const { tab, ask, expect, click, drag, tap, open, loadAgain } = page;
  await tab("Performance.enable");
  const threadTime = async () =>
    1000 * (await tab("Performance.getMetrics")).metrics.find((it) => it.name === "ThreadTime").value;

  // The workers are held, so that the time has none of the picture, or of the finger's small steps.
  async function timeEach(isDrifting) {
    await loadAgain(worked(950));
    await tap(0, 290);
    await ask("stallWorkers()");
    const times = new Map();
    for (const [name, act] of [
      ["its button", () => isDrifting && click("Let a finger drift")],
      ["a pull", () => drag([-90, -60], [-75, -60])],
      ["Undo", () => click("Undo")],
      ["Redo", () => click("Redo")],
      ["a link", () => open(worked(990))],
    ]) {
      await sleep(500);
      const before = await threadTime();
      await act();
      await sleep(300);
      times.set(name, (await threadTime()) - before);
    }
    await ask("freeWorkers()");
    return times;
  }

  // Even a thread's own time varies, so each is the better of two.
  async function bestTimes(isDrifting) {
    const [first, second] = [await timeEach(isDrifting), await timeEach(isDrifting)];
    return new Map([...first].map(([name, time]) => [name, Math.min(time, second.get(name))]));
  }

  const plain = await bestTimes(false);
  for (const [name, time] of await bestTimes(true)) {
    const added = time - plain.get(name);
    check(added <= 100, `drifting added ${added.toFixed()} ms to ${name}`);
  }
  await expect("a finger drifts on the dough", countOf(".touch:not(.silent)"), 1);
});
