#!/usr/bin/env node
// Lets a finger drift on a bare row of worked sheets, and checks that it sets off within two seconds
// and doesn't hold up a loop. It goes by real time, so run it on a machine that's otherwise idle.
//
//     stet build && SITE=site/tmp/site slow/drift.mjs
import { setTimeout as sleep } from "node:timers/promises";
import { check } from "../test/support/check.mjs";
import { apple, randomPulls, sixteenLayers, wiggles } from "../test/support/links.mjs";
import { withPage } from "../test/support/page.mjs";

// This runs in the page. It notes when the loop moves, and when a finger is first on some dough.
function watch() {
  window.moves = [];
  new MutationObserver(() => moves.push(performance.now())).observe(document.querySelector(".loop"), { attributes: true });
  new MutationObserver(() => {
    if (document.querySelector(".touch:not(.silent)")) window.setOff ??= performance.now();
  }).observe(hands, { childList: true });
}

// These lift nothing, but each place is still followed back by both sides of each.
const farFolds = "_f0.1900.0.1000_f0.1500.0.900_f0.-1900.0.-1000_f0.-1500.0.-900";
const toBothEdges = `_p250.0${".20.0".repeat(85)}_p-250.0${".-20.0".repeat(85)}`;

const loop = `_l-100.-70${".1.0".repeat(20)}`;
for (const [name, dough, row] of [
  ["1,900 small moves", wiggles(950) + sixteenLayers, 290],
  ["random kneading", randomPulls(199) + sixteenLayers, 380],
  ["the widest kneading", randomPulls(182) + toBothEdges + farFolds, 500],
]) {
  await withPage([], async (page) => {
    const { ask, run, click, drag, tap, playLoops } = page;
    await playLoops(apple + dough + loop);

    // The picture sharpens meanwhile.
    await sleep(20_000);
    await run(watch);

    async function longestWait(act) {
      const start = await ask("moves.splice(0, moves.length - 1); setOff = undefined; performance.now()");
      await act();
      await sleep(4000);
      const times = await ask("moves");
      return { wait: Math.max(...times.slice(1).map((time, i) => time - times[i])), delay: (await ask("setOff")) - start };
    }

    const pull = () => drag([-90, -60], [-75, -60]);
    const plainPull = await longestWait(pull);
    await tap(0, row);
    const idle = await longestWait(() => {});
    const press = await longestWait(() => click("Let a finger drift"));
    const driftingPull = await longestWait(pull);

    const [byPress, byPull] = [press.wait - idle.wait, driftingPull.wait - plainPull.wait];
    const isRight = press.delay <= 2000 && byPress <= 100 && byPull <= 100;
    const waits = `added ${byPress.toFixed()} ms to a loop's wait, and ${byPull.toFixed()} after a pull`;
    check(isRight, `on ${name}, a finger set off in ${press.delay.toFixed()} ms, ${waits}`);
  });
}
