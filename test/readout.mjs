#!/usr/bin/env node
// Checks that every word in the built page's readout can be read, for any number of layers and size
// of chord, in windows from 320 pixels wide, with a mouse and with a touch screen's larger type.
import { check } from "./support/check.mjs";
import { eightLayers } from "./support/links.mjs";
import { withPage } from "./support/page.mjs";

// This runs in the page. It gives each layer the longest details that there are, and lists the faults.
function faults(layers, notes) {
  const rows = [...readout.querySelectorAll("li")];
  for (const row of rows) {
    const details = row.querySelectorAll(".detail");
    ["at 18.00 s", "1000.00 mm", "about to tear"].forEach((text, i) => (details[i].textContent = text));
  }

  const found = [];
  if (rows.length !== layers) found.push(`it has ${rows.length} rows`);
  if (readout.scrollHeight > readout.clientHeight || readout.scrollWidth > readout.clientWidth) found.push("it scrolls");

  const frame = readout.getBoundingClientRect();
  const taken = [];
  for (const part of readout.querySelectorAll(layers <= 4 ? "b, .detail" : "b")) {
    const words = new Range();
    words.selectNodeContents(part);
    const box = words.getBoundingClientRect();
    const size = parseFloat(getComputedStyle(part).fontSize);

    // A line of type is judged by its own size, without the space that a font keeps around that.
    const middle = (box.top + box.bottom) / 2;
    const line = { left: box.left, right: box.right, top: middle - size / 2, bottom: middle + size / 2 };
    const meets = (it) => it.left < line.right && line.left < it.right && it.top < line.bottom && line.top < it.bottom;
    for (const [isWrong, fault] of [
      [part.matches("b") && part.textContent.split(" ").length !== notes, "has the wrong notes"],
      [box.width === 0, "is hidden"],
      [box.height > 2 * size, "is broken"],
      [size < 11, "is too small"],
      [box.left < frame.left || box.right > frame.right + 0.5 || box.top < frame.top || box.bottom > frame.bottom, "is cut off"],
      [taken.some(meets), "runs into other words"],
    ]) {
      if (isWrong) found.push(`"${part.textContent}" ${fault}`);
    }
    taken.push(line);
  }
  return found;
}

// These are on both sides of each width where the dock is laid out afresh.
const widths = [320, 360, 390, 679, 680, 695, 704, 705, 720, 800, 992, 993, 1024, 1100, 1280, 1440, 2200];

// Each of these has that many layers at (0, -10).
const sheets = [
  [1, ""],
  [2, "_f0.160.0.-160"],
  [4, "_f0.160.0.-160_f0.-160.0.0"],
  [8, eightLayers],
  [16, eightLayers + "_f0.-40.0.0"],
];

await withPage([], async (page) => {
  const { tab, run, mouse, loadAgain } = page;
  const resize = (width) => tab("Emulation.setDeviceMetricsOverride", { width, height: 640, deviceScaleFactor: 1, mobile: false });
  for (const [layers, folded] of sheets) {
    for (const notes of [1, 2, 3, 4]) {
      await loadAgain(`n800.${[68, 70, 73, 66].slice(0, notes).join(".")}${folded}`);
      await mouse("Moved", 0, -10);
      const found = [];
      for (const enabled of [true, false]) {
        await tab("Emulation.setTouchEmulationEnabled", { enabled });
        for (const width of widths) {
          await resize(width);
          for (const fault of await run(faults, layers, notes)) found.push(`at ${width} pixels, ${fault}`);
        }
      }
      check(found.length === 0, `with ${layers} layers of ${notes} notes, ${found.join("; ") || "every word can be read"}`);
    }
  }
});
