#!/usr/bin/env node
// Checks that the picture keeps up with a hand on sheets of every size, up to the most worked.
//
//     stet build && SITE=site/tmp/site slow/kneaded.mjs
import { apple, expectSmooth, folds, withTable } from "../test/support/pictures.mjs";

// A pull of this many tugs, which wanders over the middle of the table.
function kneading(count, seed) {
  const tugs = [];
  let [x, y] = [0, 0];
  for (let i = 1; i <= count; i++) {
    const [toX, toY] = [40 * Math.sin(i / (7 + seed / 4)), 30 * Math.sin(i / 9)].map(Math.round);
    tugs.push(toX - x, toY - y);
    [x, y] = [toX, toY];
  }
  return `_p0.0.${tugs.join(".")}`;
}

for (const [foldsBefore, foldsAfter, passing] of [
  [0, 0, 200],
  [0, 0, 1800],
  [1, 1, 1000],
  [0, 4, 400],
  [4, 0, 1800],
  [0, 4, 1800],
]) {
  console.log(`with ${foldsBefore} folds before the kneading, and ${foldsAfter} after it`);
  const count = foldsBefore + foldsAfter;
  const tugs = kneading(passing - 40 - count, count);
  const link = [apple, ...folds.slice(0, foldsBefore), tugs, ...folds.slice(foldsBefore, count)];
  await withTable(async (table) => {
    await table.open(link.join(""));
    const drags = [];
    for (let i = 0; i < 6; i++) drags.push(await table.pull(-50, -30, 2.4 * i));
    expectSmooth(drags, 1);

    // Nor may the wait just be put off until a later drag.
    const [usual, longest] = [drags[1].wait, Math.max(...drags.slice(3).map((it) => it.wait))];
    if (longest > 3 * usual) throw new Error(`it froze later, for ${longest} ms beside ${usual} ms`);
    await table.expectSameAsItsLink();
  });
}
