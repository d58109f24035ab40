#!/usr/bin/env node
// Checks all that README.md promises about room, with a default font that's larger than the usual
// 16 pixels. With --all it tries every font from 16 to 24, in more windows.
import assert from "node:assert/strict";
import { withChromium } from "./support/chromium.mjs";

const isFull = process.argv.includes("--all");
const fonts = isFull ? [16, 17, 18, 19, 20, 21, 22, 23, 24] : [20, 24];
const everyPairing = (widths, heights) => widths.flatMap((w) => heights.map((h) => [w, h]));

// Phones, and both sides of the sizes at which a layout changes or its parts begin to grow.
const phones = [[320, 568], [366, 660], [375, 667], [360, 740], [390, 844], [844, 390]];
const windows = phones.concat(
  isFull
    ? everyPairing(
        [320, 360, 427, 480, 544, 545, 608, 609, 700, 816, 817, 936, 1056, 1584, 2560],
        [200, 240, 320, 321, 400, 448, 449, 504, 545, 608, 696, 1008, 1440],
      )
    : everyPairing([320, 427, 480, 545, 609, 936, 1584], [200, 321, 449, 696, 1008]),
);

// For a screen that scrolls, only the width matters.
const strips = everyPairing([320, 360, 390, 480, 544, 640, 705, 769, 865, 1057, 1153], [700]);

// This runs in the page, and names what's wrong with the screen that it shows.
function faultsInLayout() {
  const all = (selector) => [...document.querySelectorAll(selector)];
  const boxes = (selector) =>
    all(selector).map((one) => one.getBoundingClientRect()).filter((box) => box.width > 0);
  const box = (selector) => document.querySelector(selector).getBoundingClientRect();
  const holds = (a, b) =>
    a.left <= b.left && b.right <= a.right && a.top <= b.top && b.bottom <= a.bottom;
  const overlap = (a, b) =>
    Math.min(a.right, b.right) - Math.max(a.left, b.left) > 0.1 &&
    Math.min(a.bottom, b.bottom) - Math.max(a.top, b.top) > 0.1;
  const anyOverlap = (list) => list.some((a, i) => list.slice(0, i).some((b) => overlap(a, b)));
  const has = (selector) => all(selector).length > 0;

  const [width, height] = [innerWidth, innerHeight];
  const inWindow = (part) => holds(new DOMRect(0, 0, width, height), part);
  const faults = [];
  const check = (isRight, fault) => isRight || faults.push(fault);

  for (const selector of [
    "html", "dialog", ".panel", ".chart", ".heaps", "th, td", ".features li > *", ".washes li",
    ".report h1", ".welcome h1", ".practice", ".clock", ".step", "#words",
  ]) {
    const spills = (one) => one.clientWidth > 0 && one.scrollWidth > one.clientWidth;
    check(!all(selector).some(spills), `${selector} spills sideways`);
  }

  check(!anyOverlap(boxes("th, td")), "the table is cramped");
  check(!anyOverlap(boxes(".features li > *, .washes li")), "the chart is cramped");
  const isOnOneLine = (phrase) => phrase.getClientRects().length === 1;
  check(all(".report h1 span").every(isOnOneLine), "a number is parted from its noun");
  if (has(".play dialog")) {
    check(inWindow(box("dialog")), "the pause is outside");
    check(holds(box("dialog"), box("dialog .primary")), "Keep looking is cut");
  }

  if (has(".heap")) {
    const heap = box(".heap");
    const isTitleCovered = has(".lifted") && height < width && width <= 544 && height <= 448;
    const parts = boxes(
      `.line, .clock, .icon, .basket, .so-far, .bubble, .step${isTitleCovered ? "" : ", hgroup"}`,
    );

    const puppet = boxes(".puppet, .puppet .body > path, .puppet .jaw");
    check(heap.width >= width / 2 && heap.height >= height / 2, "the heap is small");
    check(parts.every(inWindow), "a part is outside");
    check(!anyOverlap(parts), "two parts overlap");
    check(!puppet.some((one) => overlap(one, heap)), "the puppet covers the heap");
    check(holds(box(".bubble"), box(".bubble strong")), "the cry is cut");
  }

  if (has(".lifted")) {
    const lifted = box(".lifted");
    check(Math.min(lifted.width, lifted.height) >= 50, "the sock is small");
    check(holds(box(".bubble"), lifted), "the sock is outside");
    check(!overlap(lifted, box("#words")), "the sock is on the words");
  }

  return faults;
}

// The fullest chart, with the longest numbers that play gives.
const chances = { cuff: 9, heel: 9, toe: 50, pattern: 9 };
const wash = { ms: 640_000, score: { slips: { toe: 49 }, chances } };
const history = { washes: 10, best_ms: 640_000, chart: { washes: Array(10).fill(wash) } };

await withChromium(async (open) => {
  const faults = [];
  const tab = await open({ history, font: 24, width: 320, height: 568 });
  if (await tab.run(() => scrollY)) faults.push("the first screen doesn't open at its top");
  await tab.send("Emulation.setEmulatedMedia", {
    features: [{ name: "prefers-reduced-motion", value: "reduce" }],
  });

  // `show` is for a screen that has to be opened afresh in each window.
  async function checkIn(sizes, screen, show = () => {}) {
    for (const font of fonts) {
      await tab.setFont(font);
      for (const [width, height] of sizes) {
        await tab.resize(width, height);
        await show();
        for (const fault of await tab.run(faultsInLayout)) {
          faults.push(`${screen}, ${width} by ${height} at ${font}: ${fault}`);
        }
      }
    }
  }

  // A press that comes right after a new screen may be ignored.
  async function pressUntil(button, shown) {
    for (const start = Date.now(); !(await tab.count(shown)); await tab.click(button)) {
      assert(Date.now() - start < 60_000, `${shown} never showed`);
    }
  }

  await checkIn(strips, "the first screen");
  await pressUntil(".welcome button:not(.primary)", "dialog");
  await checkIn(strips, "the chart");
  await pressUntil(".features li:last-child button", ".heap");

  // False matches put minutes on the clock, and a hint has the puppet's longest word.
  const strangers = await tab.pairDifferingIn("cuff", "heel", "toe", "pattern");
  for (let i = 0; i < 40; i++) await tab.click(strangers[i % 2]);
  await checkIn(windows, "a false match");
  await pressUntil((await tab.pairDifferingIn())[0], ".lifted");
  await checkIn(windows, "a lifted sock");
  await pressUntil(".step", ".faded");
  await checkIn(windows, "a hint");
  await pressUntil(".hand", ".bubble:not(.holding)");
  await checkIn([[320, 200], [320, 320], [427, 267], [640, 200]], "a pause", async () => {
    await pressUntil("dialog .primary", ".heap");
    await pressUntil("[aria-label=Pause]", "dialog");
  });

  await pressUntil("dialog .primary", ".heap");
  await tab.findFivePairs();
  await checkIn(windows, "the last find");
  await pressUntil(".step", ".report");
  await checkIn(strips, "a practice's report");
  await pressUntil(".report .primary", ".heap");

  for (const [width, height] of [[1280, 800], [768, 1024], [390, 844], [844, 390]]) {
    await tab.resize(width, height);
    const sizeOfWords = async (font) => {
      await tab.setFont(font);
      return tab.run(() => parseFloat(getComputedStyle(document.querySelector("#words")).fontSize));
    };

    if ((await sizeOfWords(24)) <= (await sizeOfWords(16))) {
      faults.push(`${width} by ${height}: the puppet's words don't grow`);
    }
  }

  await tab.findFivePairs();
  await pressUntil(".step", ".report");
  await checkIn(strips, "a wash's report");
  assert(faults.length === 0, `${faults.length} faults:\n${faults.join("\n")}`);
});
