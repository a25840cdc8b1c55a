// Parts of links, which the scripts join to make their sheets. site/src/music/link.stet has the format.
import { randomFrom } from "./random.mjs";

export const apple = "n700.60_n600.67_n700.76_n500.74_n700.69_n800.64";

// Its one short note is a D5, which lies from x = -7 to 7.
export const shortNote = "n1500.60_n1500.60_n1500.60_n250.74_n1500.60_n1500.60_n1500.60";

// Together these make sixteen layers around (-90, -60).
export const folds = ["_f250.0.-200.0", "_f-100.150.-100.-120", "_f-260.-60.0.-60", "_f-60.-150.-60.0"];
export const sixteenLayers = folds.join("");

// These folds are all lengthwise, so each place along y = -20 keeps its note.
export const eightLayers = "_f0.160.0.-160_f0.-160.0.0_f0.-80.0.0";

// A loop's path, which goes 400 mm along this row in two seconds.
export const sweep = (y = 0) => `-200.${y}${".20.0".repeat(20)}`;

// A pull that goes a millimeter out and back this many times. Each time is two moves.
export const wiggles = (count) => `_p0.0${".1.0.-1.0".repeat(count)}`;

// Pulls of ten tugs, each from somewhere on the fresh sheet, in any direction.
export function randomPulls(count) {
  const below = randomFrom(1);
  const upTo = (most) => below(2 * most + 1) - most;
  return Array.from({ length: count }, () => `_p${upTo(250)}.${upTo(150)}${`.${upTo(20)}.${upTo(20)}`.repeat(10)}`).join("");
}

// A pull of this many tugs, which wanders over the middle of the table.
export function wanderingPull(count, seed) {
  const tugs = [];
  let [x, y] = [0, 0];
  for (let i = 1; i <= count; i++) {
    const [toX, toY] = [40 * Math.sin(i / (7 + seed / 4)), 30 * Math.sin(i / 9)].map(Math.round);
    tugs.push(toX - x, toY - y);
    [x, y] = [toX, toY];
  }
  return `_p0.0.${tugs.join(".")}`;
}

export function movesIn(link) {
  const parts = link.split("_").filter((part) => part[0] === "p" || part[0] === "f");
  return parts.reduce((sum, part) => sum + (part[0] === "f" ? 1 : part.split(".").length / 2 - 1), 0);
}
