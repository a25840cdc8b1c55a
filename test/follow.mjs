#!/usr/bin/env node
// Pulls a sheet with four folds past 200, 400 and 600 moves, and checks that the picture keeps up.
import { apple, sixteenLayers } from "./support/links.mjs";
import { expectSmooth, withTable } from "./support/pictures.mjs";

await withTable(async (table) => {
  await table.open(apple + sixteenLayers);
  const drags = [];
  for (let i = 0; i < 42; i++) drags.push(await table.pull(-54 + (i % 9), -33 + (i % 7), 2.4 * i));
  expectSmooth(drags, 3);
  await table.expectSameAsItsLink();
});
