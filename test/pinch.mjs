#!/usr/bin/env node
// Checks that a pinch on two socks zooms the page and taps neither, and that thumbs which wobble
// as real ones do still tap. A page test can't see the zoom.
import assert from "node:assert/strict";
import { setTimeout as sleep } from "node:timers/promises";
import { withChromium } from "./support/chromium.mjs";

// Lands a finger on each of two socks' toes, and moves each this far away from the other.
async function spread(tab, socks, distance) {
  const [a, b] = await Promise.all(socks.map((sock) => tab.middleOf(`${sock} .toe`)));
  const apart = Math.hypot(a.x - b.x, a.y - b.y);
  const moved = (from, other, id, by) => ({
    id,
    x: from.x + ((from.x - other.x) * by) / apart,
    y: from.y + ((from.y - other.y) * by) / apart,
  });

  const fingers = (by) => [moved(a, b, 0, by), moved(b, a, 1, by)];
  await tab.touch("Start", fingers(0).slice(0, 1));
  await tab.touch("Start", fingers(0));
  for (let step = 1; step <= 10; step++) await tab.touch("Move", fingers((distance * step) / 10));
  await tab.touch("End", fingers(distance).slice(0, 1));
  await tab.touch("End", []);
  await sleep(500);
}

await withChromium(async (open) => {
  for (const [distance, isPinch] of [[60, true], [3, false]]) {
    const tab = await open({ touch: true });
    await tab.click("button.primary");
    await tab.waitFor(".heap");
    await tab.waitForStillness();
    await spread(tab, await tab.pairDifferingIn("toe"), distance);
    assert.equal(await tab.run(() => visualViewport.scale > 1), isPinch);
    assert.equal(await tab.count(".mistaken"), isPinch ? 0 : 2);
    assert.equal(await tab.count(".lifted"), 0);
  }
});
