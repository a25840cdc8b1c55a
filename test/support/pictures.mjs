// Times the pictures that the built page shows while a mouse works the dough.
import { setTimeout as sleep } from "node:timers/promises";
import { check } from "./check.mjs";
import { movesIn } from "./links.mjs";
import { withPage } from "./page.mjs";

// This runs in the page. It notes when each picture is shown, and when a worker was last given a job.
function watch() {
  window.pictures = [];
  const post = Worker.prototype.postMessage;
  Worker.prototype.postMessage = function (...message) {
    window.lastJob = performance.now();
    return post.apply(this, message);
  };

  const put = CanvasRenderingContext2D.prototype.putImageData;
  CanvasRenderingContext2D.prototype.putImageData = function (...rest) {
    pictures.push(performance.now());
    return put.apply(this, rest);
  };
}

export async function withTable(use) {
  await withPage([watch], async ({ ask, until, view, mouseAt, reload }) => {
    const patience = { seconds: 60 };

    // Waits until the painter has nothing left to do, and returns its picture.
    async function settledPicture() {
      await until("pictures.at(-1) > lastJob && performance.now() - lastJob > 1000", true, patience);
      return ask(`document.querySelector("canvas").toDataURL()`);
    }

    async function open(link) {
      await ask(`pictures.length = 0; location.hash = "${link}"`);
      await settledPicture();
    }

    async function expectSameAsItsLink() {
      const worked = await settledPicture();
      await reload();
      check(worked === (await settledPicture()), "the picture ends up just as its link paints it");
    }

    // Pulls 150 mm out and back in about a second. Returns the sheet's moves before and after, and
    // the longest wait for a picture, up to the one that comes after the hand's last step.
    async function pull(x, y, angle) {
      const pixelOf = await view();
      const mouse = (action, away) => mouseAt(action, pixelOf(x + away * Math.cos(angle), y + away * Math.sin(angle)));
      const before = movesIn(await ask("location.hash"));
      await mouse("Pressed", 0);
      const start = await ask("performance.now()");
      for (let step = 1; step < 30; step++) {
        await Promise.all([mouse("Moved", 150 - 10 * Math.abs(step - 15)), sleep(30)]);
      }

      const end = await ask("performance.now()");
      await mouse("Moved", 0);
      await mouse("Released", 0);
      await until(`pictures.at(-1) > ${end}`, true, patience);
      const times = [start, ...(await ask(`pictures.filter((time) => time > ${start})`))];
      const waits = times.slice(1).map((time, i) => (times[i] <= end ? time - times[i] : 0));
      return { before, after: movesIn(await ask("location.hash")), wait: Math.max(...waits) };
    }

    await settledPicture();
    await use({ open, pull, expectSameAsItsLink });
  });
}

// Judges each drag in which the sheet passed a multiple of 200 moves, of which there must be `count`.
export function expectSmooth(drags, count) {
  let judged = 0;
  for (const [i, { before, after, wait }] of drags.entries()) {
    if (Math.ceil(before / 200) === Math.ceil(after / 200)) continue;
    const usual = Math.max(drags[i - 1].wait, drags[i + 1].wait);
    check(wait <= 3 * usual, `from ${before} to ${after} moves, a picture took ${wait.toFixed()} ms beside ${usual.toFixed()} ms`);
    judged++;
  }
  check(judged === count, `${judged} drags passed a multiple of 200 moves, where ${count} should`);
}
