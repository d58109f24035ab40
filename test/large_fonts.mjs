#!/usr/bin/env node
// Checks what README.md promises about room, with a default font that's larger than the usual 16
// pixels.
import assert from "node:assert/strict";
import { withChromium } from "./support/chromium.mjs";

// This runs in the page.
function faultsInPlay() {
  const all = (selector) => [...document.querySelectorAll(selector)];
  const boxes = (selector) =>
    all(selector).map((one) => one.getBoundingClientRect()).filter((box) => box.width > 0);
  const box = (selector) => document.querySelector(selector).getBoundingClientRect();
  const holds = (a, b) =>
    a.left <= b.left && b.right <= a.right && a.top <= b.top && b.bottom <= a.bottom;
  const overlap = (a, b) =>
    a.left < b.right && b.left < a.right && a.top < b.bottom && b.top < a.bottom;

  const [width, height] = [innerWidth, innerHeight];
  const [heap, bubble] = [box(".heap"), box(".bubble")];
  const isHolding = all(".lifted").length > 0;
  const isTitleCovered = isHolding && height < width && width <= 544 && height <= 448;
  const parts = boxes(
    `.line, .clock, .icon, .basket, .so-far, .bubble, .step${isTitleCovered ? "" : ", hgroup"}`,
  );

  const faults = {
    "the heap is small": heap.width < width / 2 || heap.height < height / 2,
    "a part is outside": !parts.every((part) => holds(new DOMRect(0, 0, width, height), part)),
    "two parts overlap": parts.some((part, i) => parts.slice(0, i).some((b) => overlap(part, b))),
    "the sock is small": isHolding && Math.min(box(".lifted").width, box(".lifted").height) < 50,
    "the sock is outside": isHolding && !holds(bubble, box(".lifted")),
  };

  return Object.keys(faults).filter((fault) => faults[fault]);
}

await withChromium(async (open) => {
  const faults = [];
  for (const [font, width, height] of [
    [24, 366, 660], [24, 375, 667], [24, 360, 740], [24, 390, 844], [20, 320, 568],
    [20, 320, 200], [24, 320, 200],
  ]) {
    const tab = await open({ font, width, height });
    await tab.click("button.primary");
    await tab.click("#sock-0");
    await tab.waitFor(".lifted");
    for (const fault of await tab.run(faultsInPlay)) {
      faults.push(`${width} by ${height} at ${font}: ${fault}`);
    }
  }

  assert.deepEqual(faults, []);

  const tab = await open({ width: 1280, height: 800 });
  await tab.click("button.primary");
  const sizeOfWords = async (font) => {
    await tab.setFont(font);
    return tab.run(() => parseFloat(getComputedStyle(document.querySelector("#words")).fontSize));
  };

  assert((await sizeOfWords(24)) > (await sizeOfWords(16)), "the puppet's words don't grow");
});
