#!/usr/bin/env node
// Checks what the built page does when the browser lets it down, in ways that a page test can't
// arrange: the window is left in mid-pull, a copy is refused, or there's no Web Audio.
import { setTimeout as sleep } from "node:timers/promises";
import { check } from "./support/check.mjs";
import { apple } from "./support/links.mjs";
import { countOf, says, withPage } from "./support/page.mjs";

const pulled = `#${apple}_p0.0${".20.0".repeat(5)}`;

await withPage([], async (page) => {
  const { ask, expect, click, mouse, drag, loadAgain } = page;
  const fingers = countOf(".touch");
  await mouse("Pressed", 0, 0);
  await mouse("Moved", 100, 0);
  await expect("a finger is pulling", fingers, 1);
  await ask(`dispatchEvent(new Event("blur"))`);
  await expect("leaving the window lifts it", fingers, 0);
  await expect("and keeps its pull", "location.hash", pulled);
  await mouse("Moved", 200, 0);
  await mouse("Released", 200, 0);
  await sleep(300);
  check((await ask("location.hash")) === pulled, "the rest of that drag changes nothing");

  await ask(`navigator.clipboard.writeText = () => Promise.reject(new DOMException("", "NotAllowedError"))`);
  await click("Poppy seed");
  await click("Copy link");
  await expect("a refused copy is owned up to", says("This browser wouldn't copy it. The link is in the address bar."), true);
  await expect("and the link is there", "location.hash", "#n800.63_n400.70_n400.74_n700.69_n400.72_n400.67_n900.65");

  await loadAgain(apple);
  await ask("delete window.AudioContext");
  const noSound = says("This browser wouldn't start the sound. The page needs Web Audio, and an https address.");
  await expect("nothing is said of the sound before a press", noSound, false);
  await drag([0, 0], [100, 0]);
  await expect("with no Web Audio, a pull still works", `location.hash.startsWith("#${apple}_p0.0.")`, true);
  await expect("and the page says why it's silent", noSound, true);
});
