#!/usr/bin/env node
// A browser may hold a hidden tab's timers for as long as it likes. So this holds them all for good,
// and listens for a loop's laps on the built page. slow/hidden.mjs leaves that to Chromium.
import { ears } from "./support/ears.mjs";
import { apple, eightLayers } from "./support/links.mjs";
import { withPage } from "./support/page.mjs";
import { holdTimers } from "./support/stalls.mjs";

// For a second and a half each, this is on C4, on bare cloth, on D5 and on bare cloth again.
const lap = ["_l-220.-20", ".0.-200", ".250.200", ".0.-200"].map((step) => step + ".0.0".repeat(15)).join("");

await withPage([...ears, holdTimers], async (page) => {
  const { tab, hide, expect, playLoops } = page;
  const notes = `[60, 74].filter((note) => timesOf(note).length > 0).join(" ")`;
  for (const [name, link] of [["a loop", apple + lap], ["a crowd", apple + eightLayers + lap.repeat(6)]]) {
    await tab("Page.bringToFront");
    await playLoops(link);
    await expect(`${name} plays`, `${notes} !== ""`, true);
    await hide();
    await expect("the tab is hidden", "document.hidden", true);
    for (const wanted of ["74", "", "60", ""]) await expect(`${name} goes on to "${wanted}"`, notes, wanted);
  }
});
