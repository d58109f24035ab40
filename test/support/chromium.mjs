// Drives the built page in Chromium, in real time, for what a page test can't set: the browser's
// default font, a slow processor, and a zoom that lasts.
import { spawn } from "node:child_process";
import { once } from "node:events";
import { mkdtempSync, readFileSync } from "node:fs";
import { rm } from "node:fs/promises";
import { createServer } from "node:http";
import { tmpdir } from "node:os";
import { extname, join } from "node:path";
import { setTimeout as sleep } from "node:timers/promises";

const types = { ".html": "text/html", ".css": "text/css", ".js": "text/javascript" };

async function serveSite() {
  const server = createServer((request, response) => {
    const name = request.url === "/" ? "/index.html" : request.url;
    try {
      const body = readFileSync(join(process.env.SITE, name));
      response.setHeader("content-type", types[extname(name)] ?? "image/svg+xml").end(body);
    } catch {
      response.writeHead(404).end();
    }
  });

  await once(server.listen(0, "127.0.0.1"), "listening");
  return server;
}

// Returns a function that sends a command of the DevTools protocol, and gives its result.
function connect(browser) {
  const waiting = new Map();
  let lastId = 0;
  let unread = "";
  browser.stdio[4].setEncoding("utf8").on("data", (text) => {
    const messages = (unread + text).split("\0");
    unread = messages.pop();
    for (const { id, result, error } of messages.map((message) => JSON.parse(message))) {
      if (error) waiting.get(id).reject(new Error(error.message));
      else waiting.get(id)?.resolve(result);
    }
  });

  return (method, params = {}, sessionId = undefined) =>
    new Promise((resolve, reject) => {
      waiting.set(++lastId, { resolve, reject });
      setTimeout(() => reject(new Error(`${method} had no answer`)), 60_000).unref();
      browser.stdio[3].write(JSON.stringify({ id: lastId, method, params, sessionId }) + "\0");
    });
}

class Tab {
  constructor(send) {
    this.send = send;
  }

  // Calls a function in the page. It sees only its arguments.
  async run(code, ...args) {
    const expression = `(${code})(...${JSON.stringify(args)})`;
    const ran = await this.send("Runtime.evaluate", {
      expression,
      awaitPromise: true,
      returnByValue: true,
    });

    if (ran.exceptionDetails) throw new Error(ran.exceptionDetails.exception.description);
    return ran.result.value;
  }

  async waitFor(selector) {
    for (let tries = 0; tries < 600; tries++) {
      if (await this.count(selector)) return;
      await sleep(100);
    }

    throw new Error(`${selector} never showed`);
  }

  waitForStillness() {
    return this.run(async () => {
      await Promise.allSettled(document.getAnimations().map((animation) => animation.finished));
    });
  }

  count(selector) {
    return this.run((selector) => document.querySelectorAll(selector).length, selector);
  }

  // Sends the click to the element itself, wherever it lies.
  click(selector) {
    return this.run((selector) => {
      document.querySelector(selector).dispatchEvent(new MouseEvent("click", { bubbles: true }));
    }, selector);
  }

  resize(width, height, mobile = false) {
    const metrics = { width, height, mobile, deviceScaleFactor: 1 };
    return this.send("Emulation.setDeviceMetricsOverride", metrics);
  }

  setFont(pixels) {
    return this.send("Page.setFontSizes", { fontSizes: { standard: pixels } });
  }

  middleOf(selector) {
    return this.run((selector) => {
      const box = document.querySelector(selector).getBoundingClientRect();
      return { x: box.x + box.width / 2, y: box.y + box.height / 2 };
    }, selector);
  }

  // `type` is "Start", "Move" or "End", and `time` is when it happened, as from Date.now.
  touch(type, touchPoints, time = Date.now()) {
    const event = { type: `touch${type}`, touchPoints, timestamp: time / 1000 };
    return this.send("Input.dispatchTouchEvent", event);
  }

  // The finger doesn't wait for a busy page before it leaves.
  tap(point, time = Date.now()) {
    return Promise.all([this.touch("Start", [point], time - 30), this.touch("End", [], time)]);
  }

  // Selectors for two socks that differ in these parts, such as "toe", and in no others.
  async pairDifferingIn(...wanted) {
    const socks = await this.run(() =>
      [...document.querySelectorAll(".sock")].map((sock) => sock.ariaLabel.split(", ")),
    );

    const parts = ["cuff", "heel", "toe", "pattern"];
    for (const [second, b] of socks.entries()) {
      const fits = (a) => parts.every((part, i) => (a[i] !== b[i]) === wanted.includes(part));
      const first = socks.slice(0, second).findIndex(fits);
      if (first >= 0) return [`#sock-${first}`, `#sock-${second}`];
    }

    throw new Error("there's no such pair");
  }

  async solve() {
    for (const sock of await this.pairDifferingIn()) await this.click(sock);
    await this.waitFor(".step.primary");
  }

  // Plays from the first heap to the last find, and stops short of the report.
  async findFivePairs() {
    for (let heap = 1; heap < 5; heap++) {
      await this.solve();
      await this.click(".step");
      await this.waitFor(".step:not(.primary)");
    }

    await this.solve();
  }
}

// Gives `use` a function that opens the game in a new tab, and closes the browser afterward.
export async function withChromium(use) {
  const server = await serveSite();
  const profile = mkdtempSync(join(tmpdir(), "socks-"));
  const flags = ["--headless", "--remote-debugging-pipe", `--user-data-dir=${profile}`];

  // Chromium has no sandbox for root, and has to be told so.
  if (process.getuid() === 0) flags.push("--no-sandbox");
  const browser = spawn(process.env.CHROME ?? process.env.CHROME_PATH ?? "chromium", flags, {
    detached: true,
    stdio: ["ignore", "ignore", "ignore", "pipe", "pipe"],
  });

  const closed = once(browser, "close");
  const send = connect(browser);
  let context;

  // Each tab takes the place of the last, and has nothing saved but `history`.
  async function open({ width = 390, height = 844, font = 16, touch = false, history } = {}) {
    if (context) await send("Target.disposeBrowserContext", context);
    context = await send("Target.createBrowserContext");
    const target = await send("Target.createTarget", { url: "about:blank", ...context });
    const { sessionId } = await send("Target.attachToTarget", { ...target, flatten: true });
    const tab = new Tab((method, params) => send(method, params, sessionId));
    await tab.send("Page.enable");
    await tab.send("Emulation.setTouchEmulationEnabled", { enabled: touch, maxTouchPoints: 5 });
    await tab.resize(width, height, touch);
    await tab.setFont(font);
    if (history) {
      const source = `localStorage.history ??= ${JSON.stringify(JSON.stringify(history))}`;
      await tab.send("Page.addScriptToEvaluateOnNewDocument", { source });
    }

    await tab.send("Page.navigate", { url: `http://127.0.0.1:${server.address().port}/` });
    await tab.waitFor(".welcome");
    return tab;
  }

  try {
    await use(open);
  } finally {
    // Asked politely, Chromium sometimes never ends. Its helpers, which are in its process group,
    // would go on writing to the profile.
    process.kill(-browser.pid, "SIGKILL");
    await closed;
    server.close();
    await rm(profile, { recursive: true, force: true, maxRetries: 5 });
  }
}
