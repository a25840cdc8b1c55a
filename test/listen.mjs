#!/usr/bin/env node
// Page tests have no ears, so this works the built page with a mouse and with fingers, and checks
// which notes reach the loudspeaker.
import { check } from "./support/check.mjs";
import { ears } from "./support/ears.mjs";
import { textsOf, withPage } from "./support/page.mjs";
import { stalls } from "./support/stalls.mjs";

// This runs in the page, and says how fast the machine is. The largest phrase needs this many sines.
function timeSines() {
  const start = performance.now();
  let sum = 0;
  for (let i = 0; i < 32e6; i++) sum += Math.sin((i % 66000) / 20);
  return { sum, time: performance.now() - start };
}

await withPage([...ears, stalls], async (page) => {
  const { ask, run, expect, click, clickAsPerson, pressKey, view, mouseAt, touchAt, mouse, open, loadAgain } = page;

  // Each finger is known by its column.
  async function fingers(action, columns, y) {
    const pixelOf = await view();
    await touchAt(action, columns.map((x) => ({ id: Math.abs(x), ...pixelOf(x, y) })));
  }

  await mouse("Pressed", 140, 0);
  await expect("a touch plays its note", "hear()", "69");
  await mouse("Moved", 620, 0);
  await mouse("Released", 620, 0);
  await expect("lifting the finger stops it", "hear()", "silence");

  await click("Touch");
  await mouse("Pressed", 150, 0);
  await expect("thin dough keeps its pitch", "hear()", "74");
  await mouse("Moved", 350, 0);
  await expect("a tear is silent", "hear()", "silence");
  await mouse("Released", 350, 0);

  await click("Fold");
  await mouse("Pressed", -230, 0);
  await mouse("Moved", -130, 0);
  await expect("a fold plays a chord", "hear()", "60 67");

  await click("Poppy seed");
  await expect("a new phrase is heard under a finger that's still down", "hear()", "70");

  for (const [name, change, note] of [
    ["a recipe", () => click("Sour cherry"), "62"],
    ["Undo", () => click("Undo"), "70"],
    ["Redo", () => click("Redo"), "62"],
    ["a link", () => open("n800.66"), "66"],
    ["a key", () => pressKey("d"), "64"],
  ]) {
    await ask("stallWorkers()");
    await change();
    await expect(`${name} stops the old phrase, however slow the new one is`, "hear()", "silence");
    await ask("freeWorkers()");
    await expect("and then the new one is heard", "hear()", note);
  }

  await mouse("Released", -130, 0);

  // A key's note is brief, so the last touch's echo has to end first, or it could hide all of it.
  await expect("the echo dies away", "hear()", "silence");
  await pressKey("f");
  await expect("a piano key plays its note", "hear()", "65");

  for (const [call, key, note] of [
    [`AudioNode, "connect"`, "A", "60"],
    [`AudioParam, "setTargetAtTime"`, "J", "71"],
    [`OscillatorNode, "start"`, "S", "62"],
    [`OscillatorNode, "setPeriodicWave"`, "H", "69"],
  ]) {
    await ask(`stallOnce(${call})`);
    await pressKey(key);
    await expect(`a piano key plays despite a stall at ${call}`, "hear()", note);
  }

  const patience = 1000 + 3 * (await run(timeSines)).time;
  const opened = performance.now();
  await open(Array(12).fill("n1500.61.63.66.68").join("_"));
  await mouse("Pressed", -15, 0);
  await expect("the largest phrase is heard", "hear(12)", "61 63 66 68");
  const waited = performance.now() - opened;
  check(waited <= patience, `it took ${waited.toFixed()} ms, of the ${patience.toFixed()} allowed`);
  await mouse("Released", -15, 0);

  // These sheets have the twelve semitones from middle C up, and each has 45 mm.
  const scale = Array.from({ length: 12 }, (_, i) => `n250.${60 + i}`).join("_");
  const rings = textsOf(".touch text");
  const inScale = "hear(12, 10)";

  await open(`${scale}_f200.0.-200.0_f-270.0.0.0_f-135.0.0.0_f-68.0.0.0`);
  await expect("a link with four folds opens", `hint.innerText.includes("as many folds")`, true);
  await mouse("Pressed", -15, 0);
  await expect("sixteen layers are counted", rings, "16");
  await expect("all of their notes are heard", inScale, "60 61 62 63 64 65 66 67 68 69 70 71");
  await mouse("Released", -15, 0);

  await open(`${scale}_f200.0.-200.0_f0.100.0.-100_f0.-150.0.0`);
  await expect("a link with three folds opens", `hint.innerText.includes("1 fold left")`, true);
  await click("Touch");
  await fingers("Start", [-245, -155, -65], -40);
  await expect("three fingers count eight layers each", rings, "8 8 8");
  await expect("all three are heard", inScale, "60 62 64 67 69 71");
  await fingers("End", [-155], -40);
  await expect("lifting one leaves the other two", inScale, "60 64 67 71");
  await expect("and their rings", rings, "8 8");
  await fingers("End", [], 0);

  const pianoKey = "[aria-label='F♯4']";
  const box = await ask(`document.querySelector("${pianoKey}").getBoundingClientRect().toJSON()`);
  const onKey = { x: box.x + box.width / 2, y: box.y + box.height / 2 };

  async function tapKey() {
    await touchAt("Start", [onKey]);
    await touchAt("End", []);
  }

  async function clickKey(pointerType) {
    for (const action of ["Pressed", "Released"]) await mouseAt(action, onKey, { clickCount: 1, pointerType });
  }

  for (const [name, play] of [
    ["a screen reader", () => clickAsPerson(pianoKey)],
    ["a finger", tapKey],
    ["a mouse", () => clickKey("mouse")],
    ["a pen", () => clickKey("pen")],
    ["the keyboard", () => pressKey("t")],
  ]) {
    await loadAgain("n800.60");
    await play();
    await expect(`the first note is heard from ${name}`, "hear()", "66");
  }

  // A tape that was recorded for one rate and played at another would be transposed.
  await loadAgain("n800.67");
  await ask(`AudioContext = AudioContext.bind(null, { sampleRate: 32000 })`);
  await mouse("Pressed", 0, 0);
  await expect("a device with an unusual rate plays the same note", "hear()", "67");
  await expect("it had that rate", "audioTaps.wet.context.sampleRate", 32000);
});
