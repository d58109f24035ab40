#!/usr/bin/env node
// Checks that a press costs nothing if it was made before a slow page had shown its button. A page
// test can't, since its clock stands still while the page works.
import assert from "node:assert/strict";
import { setTimeout as sleep } from "node:timers/promises";
import { withChromium } from "./support/chromium.mjs";

// This runs in the page. It holds up the frame that would show the next click's result.
function stallAfterClick(ms) {
  const stall = () => {
    for (const end = performance.now() + ms; performance.now() < end; );
  };

  addEventListener("click", () => requestAnimationFrame(stall), { once: true, capture: true });
}

// Waits until what was pressed has shown, and then for longer.
async function rest(tab, ms) {
  await tab.run(async () => {
    for (let frame = 0; frame < 3; frame++) await new Promise(requestAnimationFrame);
  });

  await sleep(ms);
}

function mouse(tab, type, spot, time) {
  const event = { type, ...spot, button: "left", clickCount: 1, timestamp: time / 1000 };
  return tab.send("Input.dispatchMouseEvent", event);
}

const presses = {
  "a tap": (tab, spot, time) => tab.tap(spot, time),
  "a long click": async (tab, spot, time) => {
    await mouse(tab, "mousePressed", spot, time);
    await rest(tab, 600);
    await mouse(tab, "mouseReleased", spot, Date.now());
  },
  H: async (tab, _, time) => {
    for (const type of ["keyDown", "keyUp"]) {
      await tab.send("Input.dispatchKeyEvent", { type, key: "h", timestamp: time / 1000 });
    }
  },
};

// Taps a button whose result takes `wait` to show, and presses at `spot` after `delay`.
async function pressDuringWait(tab, button, press, spot, wait, delay) {
  // Chromium may send no click for a tap that's made before its button has been drawn.
  await rest(tab, 100);
  const first = await tab.middleOf(button);
  await tab.run(stallAfterClick, wait);
  const start = Date.now();
  const tapped = tab.tap(first, start);
  await sleep(delay);
  await Promise.all([tapped, press(tab, spot, start + delay)]);
  await rest(tab, 100);
}

await withChromium(async (open) => {
  const faults = [];
  const tab = await open({ touch: true });
  await tab.click("button.primary");
  await tab.waitFor(".heap");
  const hint = await tab.middleOf(".step");

  async function pause() {
    await tab.click("[aria-label=Pause]");
    await tab.waitFor("dialog");
    await tab.waitForStillness();
  }

  async function startOver() {
    await pause();
    await tab.click("dialog button:not(.primary)");
    await rest(tab, 0);
  }

  for (const delay of [200, 1500]) {
    await startOver();
    await tab.solve();
    await pressDuringWait(tab, ".step", presses["a tap"], hint, 2000, delay);
    assert.equal(await tab.count(".sock"), 15);
    if (await tab.count(".faded")) faults.push(`a tap ${delay} ms after Next heap`);
    await rest(tab, 900);
    await tab.tap(hint);
    await tab.waitFor(".faded");
    if ((await tab.count(".faded")) !== 10) faults.push("Hint didn't give one hint");
  }

  // Each button that leaves Hint on the screen, how to get to it, and how many socks it fades.
  for (const [name, button, reach, faded] of [
    ["Next heap", ".step", () => tab.solve(), 0],
    ["Hint", ".step", () => rest(tab, 600), 8],
    ["Keep looking", "dialog .primary", () => rest(tab, 600).then(pause), 0],
    ["Start over", "dialog button:not(.primary)", pause, 0],
  ]) {
    for (const [way, press] of Object.entries(presses)) {
      await startOver();
      await reach();
      await pressDuringWait(tab, button, press, hint, 800, 700);
      assert.equal(await tab.count(".heap"), 1);
      const isWrong = (await tab.count(".step:disabled")) || (await tab.count(".faded")) !== faded;
      if (isWrong) faults.push(`${way} after ${name}`);
    }
  }

  // The first report shows where the second's button will be.
  await startOver();
  await tab.findFivePairs();
  await tab.click(".step");
  await rest(tab, 600);
  const washAgain = await tab.middleOf(".report .primary");
  await tab.tap(washAgain);
  await tab.waitFor(".heap");
  await tab.findFivePairs();
  await pressDuringWait(tab, ".step", presses["a tap"], washAgain, 800, 700);
  if (!(await tab.count(".report"))) faults.push("a tap after See what you skip");
  assert.deepEqual(faults, []);
});
