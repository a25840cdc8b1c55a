#!/usr/bin/env node
// Checks that the picture keeps up with a hand on sheets of every size, up to the most worked.
//
//     stet build && SITE=site/tmp/site slow/kneaded.mjs
import { check } from "../test/support/check.mjs";
import { apple, folds, wanderingPull } from "../test/support/links.mjs";
import { expectSmooth, withTable } from "../test/support/pictures.mjs";

for (const [foldsBefore, foldsAfter, passing] of [
  [0, 0, 200],
  [0, 0, 1800],
  [1, 1, 1000],
  [0, 4, 400],
  [4, 0, 1800],
  [0, 4, 1800],
]) {
  console.log(`with ${foldsBefore} folds before the kneading, and ${foldsAfter} after it`);
  const count = foldsBefore + foldsAfter;
  const tugs = wanderingPull(passing - 40 - count, count);
  const link = [apple, ...folds.slice(0, foldsBefore), tugs, ...folds.slice(foldsBefore, count)];
  await withTable(async (table) => {
    await table.open(link.join(""));
    const drags = [];
    for (let i = 0; i < 6; i++) drags.push(await table.pull(-50, -30, 2.4 * i));
    expectSmooth(drags, 1);

    // Nor may the wait just be put off until a later drag.
    const [usual, longest] = [drags[1].wait, Math.max(...drags.slice(3).map((it) => it.wait))];
    check(longest <= 3 * usual, `later pictures took ${longest.toFixed()} ms beside ${usual.toFixed()} ms`);
    await table.expectSameAsItsLink();
  });
}
