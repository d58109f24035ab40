#!/usr/bin/env node
// Checks what Copy result says when the browser refuses. A page test's clipboard never does.
import assert from "node:assert/strict";
import { withChromium } from "./support/chromium.mjs";

await withChromium(async (open) => {
  const tab = await open();
  await tab.click("button.primary");
  await tab.waitFor(".heap");
  await tab.findFivePairs();
  await tab.click(".step");
  await tab.waitFor(".report");
  await tab.run(() => {
    navigator.clipboard.writeText = () => Promise.reject(new DOMException("", "NotAllowedError"));
  });

  await tab.click(".report .primary + button");
  await tab.waitFor(".toast");
  const notice = await tab.run(() => document.querySelector(".toast").textContent);
  assert.match(notice, /This browser wouldn't copy it\./);
  assert.equal(await tab.count(".report"), 1);
});
