#!/usr/bin/env node
// Page tests have no ears, so this works the built page with a mouse, and checks which notes reach
// the loudspeaker.
import { setTimeout as sleep } from "node:timers/promises";
import { withPage } from "./support/chromium.mjs";

// This runs in the page. It taps the loudspeaker, and `hear` gives the MIDI notes that stand out.
function eavesdrop() {
  const connect = AudioNode.prototype.connect;
  let ear;
  AudioNode.prototype.connect = function (target, ...rest) {
    if (target instanceof AudioDestinationNode) {
      ear ??= new AnalyserNode(this.context, { fftSize: 16384 });
      connect.call(this, ear);
    }
    return connect.call(this, target, ...rest);
  };

  window.hear = () => {
    if (!ear) return "nothing yet";
    const decibels = new Float32Array(ear.frequencyBinCount);
    ear.getFloatFrequencyData(decibels);
    const hertz = (note) => 440 * 2 ** ((note - 69) / 12);
    const level = (note) => decibels[Math.round((hertz(note) * ear.fftSize) / ear.context.sampleRate)];
    const notes = Array.from({ length: 17 }, (_, i) => 60 + i);
    const loudest = Math.max(...notes.map(level));
    if (loudest < -100) return "silence";
    return loudest < -50 ? "a murmur" : notes.filter((note) => level(note) > loudest - 6).join(" ");
  };
}

await withPage(eavesdrop, async (tab) => {
  const ask = async (expression) =>
    (await tab("Runtime.evaluate", { expression, returnByValue: true })).result.value;

  async function expect(what, expression, wanted) {
    let found;
    for (let tries = 0; tries < 600; tries++) {
      found = await ask(expression);
      if (found === wanted) return console.log(`ok: ${what}`);
      await sleep(50);
    }
    throw new Error(`${what}: wanted ${wanted}, but found ${found}`);
  }

  const click = (label) =>
    ask(`[...document.querySelectorAll("button")].find((it) => it.innerText === "${label}").click()`);

  // Places are in millimeters from the table's middle.
  async function mouse(action, x, y) {
    const at = await ask(`new DOMPoint(${x}, ${y}).matrixTransform(hands.getScreenCTM()).toJSON()`);
    await tab("Input.dispatchMouseEvent", { type: `mouse${action}`, x: at.x, y: at.y, button: "left" });
  }

  await expect("the page loads", `"hands" in window`, true);

  await mouse("Pressed", 140, 0);
  await expect("a touch plays its note", "hear()", "69");
  await mouse("Moved", 620, 0);
  await mouse("Released", 620, 0);
  await expect("lifting the finger stops it", "hear()", "silence");

  await click("Touch");
  await mouse("Pressed", 150, 0);
  await expect("thin dough keeps its pitch", "hear()", "74");
  await mouse("Moved", 350, 0);
  await expect("a tear is silent", "hear()", "silence");
  await mouse("Released", 350, 0);

  await click("Fold");
  await mouse("Pressed", -230, 0);
  await mouse("Moved", -130, 0);
  await expect("a fold plays a chord", "hear()", "60 67");

  await click("Poppy seed");
  await expect("a new phrase is heard under a finger that's still down", "hear()", "70");
  await mouse("Released", -130, 0);

  // A key's note is brief, so the last touch's echo has to end first, or it could hide all of it.
  await expect("the echo dies away", "hear()", "silence");
  await tab("Input.dispatchKeyEvent", { type: "keyDown", key: "f", code: "KeyF" });
  await expect("a piano key plays its note", "hear()", "65");
});
