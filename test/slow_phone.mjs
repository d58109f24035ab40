#!/usr/bin/env node
// Checks that a press buys no hint if it was made before a slow page had shown the Hint button.
import assert from "node:assert/strict";
import { setTimeout as sleep } from "node:timers/promises";
import { withChromium } from "./support/chromium.mjs";

// This runs in the page. It holds up the frame that would show the next change to the screen.
function stallNextChange(ms) {
  const observer = new MutationObserver(() => {
    observer.disconnect();
    requestAnimationFrame(() => {
      for (const end = performance.now() + ms; performance.now() < end; );
    });
  });

  observer.observe(document.querySelector("main"), { subtree: true, attributes: true, childList: true });
}

// Waits for all that was pressed to be handled, and for a second after that has shown.
async function rest(tab) {
  await tab.run(() => new Promise((done) => requestAnimationFrame(() => requestAnimationFrame(done))));
  await sleep(1000);
}

await withChromium(async (open) => {
  for (const delay of [200, 1500]) {
    const tab = await open({ touch: true });
    await tab.click("button.primary");
    await tab.solve();
    await rest(tab);
    const spot = await tab.middleOf(".step");
    await tab.run(stallNextChange, 2000);
    const start = Date.now();
    const first = tab.tap(spot, start);
    await sleep(delay);
    await Promise.all([first, tab.tap(spot, start + delay)]);
    await rest(tab);
    assert.equal(await tab.count(".sock"), 15);
    assert.equal(await tab.count(".faded"), 0, `a second tap after ${delay} ms bought a hint`);

    await tab.tap(spot);
    await rest(tab);
    assert.equal(await tab.count(".faded"), 10, "Hint didn't give one hint");
  }
});
