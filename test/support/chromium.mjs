// Drives the built site in Chromium, in real time, for what a page test's browser can't do.
// Places are [x, y] in the page's units, from its middle.
import { spawn } from "node:child_process";
import { once } from "node:events";
import { mkdtemp, readFile, rm } from "node:fs/promises";
import { createServer } from "node:http";
import { tmpdir } from "node:os";
import { extname, join } from "node:path";
import { setTimeout as sleep } from "node:timers/promises";

const types = { ".html": "text/html", ".js": "text/javascript", ".css": "text/css" };

// Calls `use` with a tab and a function that opens another, and then stops the browser and the
// server. It serves the folder that SITE names at the time.
export async function withTab({ flags = [], pixelRatio = 1 }, use) {
  const server = createServer(async (request, response) => {
    const file = request.url === "/" ? "index.html" : request.url;
    const body = await readFile(join(process.env.SITE, file)).catch(() => null);
    response.writeHead(body ? 200 : 404, { "content-type": types[extname(file)] ?? "text/plain" });
    response.end(body);
  });
  await once(server.listen(0, "127.0.0.1"), "listening");

  const profile = await mkdtemp(join(tmpdir(), "feedback-"));
  const browser = spawn(
    process.env.CHROME_PATH ?? "chromium",
    ["--headless", "--no-sandbox", "--remote-debugging-pipe", `--user-data-dir=${profile}`, ...flags],
    { stdio: ["ignore", "ignore", "ignore", "pipe", "pipe"], timeout: 300_000 },
  );
  const exited = once(browser, "exit");
  const send = devTools(browser);
  async function newTab() {
    const { targetId } = await send("Target.createTarget", { url: "about:blank", newWindow: true });
    const { sessionId } = await send("Target.attachToTarget", { targetId, flatten: true });
    const tab = new Tab(send, sessionId, `http://127.0.0.1:${server.address().port}/`);
    await tab.send("Page.enable");
    await tab.send("Emulation.setDeviceMetricsOverride", {
      width: 1440, height: 900, deviceScaleFactor: pixelRatio, mobile: false,
    });
    return tab;
  }

  try {
    await use(await newTab(), newTab);
  } finally {
    send("Browser.close").catch(() => {});
    await exited;
    server.close();
    await rm(profile, { recursive: true, force: true, maxRetries: 10 });
  }
}

// Returns a function that sends a command, and gives its result.
function devTools(browser) {
  const waiting = new Map();
  let unread = "", lastId = 0;
  browser.stdio[4].setEncoding("utf8").on("data", text => {
    const messages = (unread + text).split("\0");
    unread = messages.pop();
    for (const { id, result, error } of messages.map(message => JSON.parse(message))) {
      if (error) waiting.get(id).reject(new Error(error.message));
      else waiting.get(id)?.resolve(result);
      waiting.delete(id);
    }
  });

  return (method, params = {}, sessionId) => new Promise((resolve, reject) => {
    waiting.set(++lastId, { resolve, reject });
    browser.stdio[3].write(JSON.stringify({ id: lastId, method, params, sessionId }) + "\0");
  });
}

class Tab {
  constructor(sendToBrowser, session, address) {
    Object.assign(this, { sendToBrowser, session, address });
  }

  send(method, params) { return this.sendToBrowser(method, params, this.session); }

  // Calls a function in the page.
  async run(fn, ...args) {
    const { result, exceptionDetails } = await this.send("Runtime.evaluate", {
      expression: `(${fn})(...${JSON.stringify(args)})`, awaitPromise: true, returnByValue: true,
    });
    if (exceptionDetails) throw new Error(exceptionDetails.exception.description);
    return result.value;
  }

  // Waits until `isDone` is true, and fails after a minute.
  async until(what, isDone) {
    const deadline = Date.now() + 60_000;
    while (!await isDone()) {
      if (Date.now() > deadline) throw new Error(`waited a minute for ${what}`);
      await sleep(50);
    }
  }

  // Opens the page with just these values in its storage.
  async open(stored = {}) {
    await this.send("Page.navigate", { url: this.address + "licenses.txt" });
    await this.run(values => {
      localStorage.clear();
      for (const key in values) localStorage.setItem(key, JSON.stringify(values[key]));
    }, stored);
    await this.send("Page.navigate", { url: this.address });
    await this.until("the page", () => this.status());
    this.box = await this.run(() => document.querySelector("#page").getBoundingClientRect().toJSON());
  }

  status() { return this.run(() => document.querySelector("#generation")?.textContent); }

  stored(key) { return this.run(name => localStorage.getItem(name), key); }

  frames(count) {
    return this.run(async left => { while (left--) await new Promise(requestAnimationFrame); }, count);
  }

  async settle() {
    await this.frames(2);
    await this.until("the echoes to settle", async () => (await this.status()).startsWith("Settled"));
  }

  async click(label) {
    await this.run(wanted => [...document.querySelectorAll("button, label")]
      .find(control => (control.ariaLabel ?? control.textContent.trim()) === wanted).click(), label);
    await this.frames(1);
  }

  // `type` is "mousePressed", "mouseMoved" or "mouseReleased", and `time` is as from Date.now().
  mouse(type, [x, y], { time = Date.now(), inWholePixels = false } = {}) {
    const pixel = inWholePixels ? Math.round : exact => exact;
    return this.send("Input.dispatchMouseEvent", {
      type,
      x: pixel(this.box.x + (x + 500) * this.box.width / 1000),
      y: pixel(this.box.y + (y + 500) * this.box.height / 1000),
      button: "left",
      buttons: type === "mouseReleased" ? 0 : 1,
      clickCount: 1,
      timestamp: time / 1000,
    });
  }

  // Draws a stroke by the clock, as a mouse does, without waiting for the page to answer each move.
  async drag(places, { ms = 0, inWholePixels = false } = {}) {
    const start = Date.now(), sent = [];
    for (const [i, place] of places.entries()) {
      const time = start + ms * i / places.length;
      if (time > Date.now()) await sleep(time - Date.now());
      sent.push(this.mouse(i === 0 ? "mousePressed" : "mouseMoved", place, { time, inWholePixels }));
    }

    await Promise.all([...sent, this.mouse("mouseReleased", places.at(-1), { inWholePixels })]);
    await this.frames(1);
  }
}
