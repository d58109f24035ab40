#!/usr/bin/env node
// Checks that a pinch on two socks zooms the page and taps neither, and that thumbs which wobble
// as real ones do still tap. A page test can't see the zoom.
import assert from "node:assert/strict";
import { setTimeout as sleep } from "node:timers/promises";
import { withChromium } from "./support/chromium.mjs";

const gapBetween = (a, b) => Math.hypot(a.x - b.x, a.y - b.y);

// Chromium begins to zoom only once two fingers are well apart, so this deals until the toes are.
async function dealToeTwins(open) {
  for (let deals = 0; deals < 20; deals++) {
    const tab = await open({ touch: true });
    await tab.click("button.primary");
    await tab.waitFor(".heap");
    await tab.waitForStillness();
    const socks = await tab.pairDifferingIn("toe");
    const toes = await Promise.all(socks.map((sock) => tab.middleOf(`${sock} .toe`)));
    if (gapBetween(...toes) > 80) return { tab, toes };
  }

  throw new Error("no heap had them");
}

// Lands a finger on each of two points, and moves each this far away from the other.
async function spread(tab, [a, b], distance) {
  const apart = gapBetween(a, b);
  const moved = (from, other, id, by) => ({
    id,
    x: from.x + ((from.x - other.x) * by) / apart,
    y: from.y + ((from.y - other.y) * by) / apart,
  });

  const fingers = (by) => [moved(a, b, 0, by), moved(b, a, 1, by)];
  await tab.touch("Start", fingers(0).slice(0, 1));
  await tab.touch("Start", fingers(0));
  for (let step = 1; step <= 10; step++) await tab.touch("Move", fingers((distance * step) / 10));
  await tab.touch("End", fingers(distance).slice(0, 1));
  await tab.touch("End", []);
  await sleep(500);
}

await withChromium(async (open) => {
  for (const [distance, isPinch] of [[60, true], [3, false]]) {
    const { tab, toes } = await dealToeTwins(open);
    await spread(tab, toes, distance);
    if (!isPinch) await tab.waitFor(".mistaken");
    assert.equal(await tab.run(() => visualViewport.scale > 1), isPinch);
    assert.equal(await tab.count(".mistaken"), isPinch ? 0 : 2);
    assert.equal(await tab.count(".lifted"), 0);
  }
});
