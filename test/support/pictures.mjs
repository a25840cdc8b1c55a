// Times the pictures that the built page shows while a mouse works the dough.
import { setTimeout as sleep } from "node:timers/promises";
import { withPage } from "./chromium.mjs";

export const apple = "n700.60_n600.67_n700.76_n500.74_n700.69_n800.64";
export const folds = ["_f250.0.-200.0", "_f-100.150.-100.-120", "_f-260.-60.0.-60", "_f-60.-150.-60.0"];
export const eightLayers = "_f0.160.0.-160_f0.-160.0.0_f0.-80.0.0";

// This runs in the page. It notes when each picture is shown, and when a worker was last given a job.
function watch() {
  window.pictures = [];
  const post = Worker.prototype.postMessage;
  Worker.prototype.postMessage = function (...message) {
    window.lastJob = performance.now();
    return post.apply(this, message);
  };

  const put = CanvasRenderingContext2D.prototype.putImageData;
  CanvasRenderingContext2D.prototype.putImageData = function (...rest) {
    pictures.push(performance.now());
    return put.apply(this, rest);
  };
}

function movesIn(link) {
  const parts = link.split("_").filter((part) => part[0] === "p" || part[0] === "f");
  return parts.reduce((sum, part) => sum + (part[0] === "f" ? 1 : part.split(".").length / 2 - 1), 0);
}

export async function withTable(use) {
  await withPage(watch, async (tab) => {
    const ask = async (expression) =>
      (await tab("Runtime.evaluate", { expression, returnByValue: true })).result.value;

    async function until(expression) {
      for (let tries = 0; tries < 3000; tries++) {
        if (await ask(expression).catch(() => false)) return;
        await sleep(20);
      }
      throw new Error(`it never came true that ${expression}`);
    }

    // Waits until the painter has nothing left to do, and returns its picture.
    async function settledPicture() {
      await until("!window.isOld && pictures.at(-1) > lastJob && performance.now() - lastJob > 1000");
      return ask(`document.querySelector("canvas").toDataURL()`);
    }

    async function open(link) {
      await ask(`pictures.length = 0; location.hash = "${link}"`);
      await settledPicture();
    }

    async function expectSameAsItsLink() {
      const worked = await settledPicture();
      await ask("window.isOld = true");
      await tab("Page.reload");
      if (worked !== (await settledPicture())) throw new Error("the picture never sharpened");
      console.log("ok: the picture ends up just as its link paints it");
    }

    // Pulls 150 mm out and back in about a second. Returns the sheet's moves before and after, and
    // the longest wait for a picture, up to the one that comes after the hand's last step.
    async function pull(x, y, angle) {
      const { a, d, e, f } = await ask(`DOMMatrix.fromMatrix(hands.getScreenCTM()).toJSON()`);
      const mouse = (action, away) =>
        tab("Input.dispatchMouseEvent", {
          type: `mouse${action}`,
          x: a * (x + away * Math.cos(angle)) + e,
          y: d * (y + away * Math.sin(angle)) + f,
          button: "left",
        });

      const before = movesIn(await ask("location.hash"));
      await mouse("Pressed", 0);
      const start = await ask("performance.now()");
      for (let step = 1; step < 30; step++) {
        await Promise.all([mouse("Moved", 150 - 10 * Math.abs(step - 15)), sleep(30)]);
      }

      const end = await ask("performance.now()");
      await mouse("Moved", 0);
      await mouse("Released", 0);
      await until(`pictures.at(-1) > ${end}`);
      const times = [start, ...(await ask(`pictures.filter((time) => time > ${start})`))];
      const waits = times.slice(1).map((time, i) => (times[i] <= end ? time - times[i] : 0));
      return { before, after: movesIn(await ask("location.hash")), wait: Math.max(...waits) };
    }

    await settledPicture();
    await use({ open, pull, expectSameAsItsLink });
  });
}

// Judges each drag in which the sheet passed a multiple of 200 moves, of which there must be `count`.
export function expectSmooth(drags, count) {
  let judged = 0;
  for (const [i, { before, after, wait }] of drags.entries()) {
    if (Math.ceil(before / 200) === Math.ceil(after / 200)) continue;
    const usual = Math.max(drags[i - 1].wait, drags[i + 1].wait);
    const report = `from ${before} to ${after} moves, ${wait.toFixed()} ms beside ${usual.toFixed()} ms`;
    if (wait > 3 * usual) throw new Error(`the picture froze: ${report}`);
    console.log(`ok: ${report}`);
    judged++;
  }
  if (judged !== count) throw new Error(`${judged} drags passed 200 moves, and not ${count}`);
}
