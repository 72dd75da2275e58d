// Opens the built site in Chromium, for what Stet's test tabs can't do or see.
import { spawn } from "node:child_process";
import { once } from "node:events";
import { mkdtemp, readFile, rm } from "node:fs/promises";
import { createServer } from "node:http";
import { tmpdir } from "node:os";
import { extname, join } from "node:path";
import { setTimeout as sleep } from "node:timers/promises";

const loopback = "127.0.0.1";
const contentTypes = { ".html": "text/html", ".js": "text/javascript", ".svg": "image/svg+xml" };

// The scripts write a sky on one line, with slashes between its rows.
export const chartOf = (rows) => rows.replaceAll("/", "\n");

// Runs the steps on a blank tab with nothing saved, and then closes all that it started. They're
// also given a function that opens another tab. `flags` are for Chromium.
export async function withTab(steps, flags = []) {
  const server = await serveSite();
  const profile = await mkdtemp(join(tmpdir(), "rain-"));
  const browser = spawn(
    process.env.CHROME_PATH ?? process.env.CHROME ?? "chromium",
    ["--headless", "--no-sandbox", "--remote-debugging-pipe", `--user-data-dir=${profile}`, ...flags],
    { stdio: ["ignore", "ignore", "ignore", "pipe", "pipe"] },
  );
  const exited = once(browser, "exit");
  const send = connect(browser);
  async function openTab() {
    const { targetId } = await send("Target.createTarget", { url: "about:blank" });
    const { sessionId } = await send("Target.attachToTarget", { targetId, flatten: true });
    await send("Page.enable", {}, sessionId);
    const { address, port } = server.address();
    const url = `http://${address}:${port}/`;
    return new Tab(url, (method, params) => send(method, params, sessionId));
  }

  try {
    await steps(await openTab(), openTab);
  } finally {
    send("Browser.close").catch(() => browser.kill());
    await exited;
    server.close();
    await rm(profile, { recursive: true, maxRetries: 10 });
  }
}

// An expression for the page to run.
const firstMatch = (selector) => `document.querySelector(${JSON.stringify(selector)})`;

class Tab {
  // `send` makes a call of the DevTools protocol.
  constructor(url, send) {
    this.url = url;
    this.send = send;
  }

  async visit() {
    await this.read("window.isLeaving = true");
    await this.send("Page.navigate", { url: this.url });
    await this.until("!window.isLeaving && document.querySelector('#scenery')?.width > 300");
  }

  async leave() {
    await this.send("Page.navigate", { url: "about:blank" });
    await this.until("location.href === 'about:blank'");
  }

  // Loads the page afresh by a link to a sky.
  async visitSky(name, rows) {
    await this.leave();
    await this.followLink(name, rows);
  }

  // The same, but a page that's already open stays loaded.
  async followLink(name, rows) {
    await this.send("Page.navigate", { url: this.linkTo(name, rows) });
    await this.until(`location.href === "${this.url}"`);
    await this.frames(1);
  }

  linkTo(name, rows) {
    const design = JSON.stringify({ name, chart: chartOf(rows) });
    return `${this.url}#${Buffer.from(design).toString("base64url")}`;
  }

  // The source runs whenever a page loads, before any script of the page's own.
  runAtEachLoad(source) {
    return this.send("Page.addScriptToEvaluateOnNewDocument", { source });
  }

  resize(width, height, deviceScaleFactor = 1) {
    const screen = { width, height, deviceScaleFactor, mobile: false };
    return this.send("Emulation.setDeviceMetricsOverride", screen);
  }

  // Takes such as { "forced-colors": "active" }, in place of whatever was emulated before.
  emulateMedia(values) {
    const features = Object.entries(values).map(([name, value]) => ({ name, value }));
    return this.send("Emulation.setEmulatedMedia", { features });
  }

  // Clicks the button that has this label or text. One in a dialog comes before one behind it.
  async click(name) {
    await this.read(`[...([...document.querySelectorAll("dialog")].at(-1) ?? document).querySelectorAll("button")]
      .find((it) => (it.ariaLabel ?? it.textContent) === ${JSON.stringify(name)}).click()`);
    await this.frames(1);
  }

  clickMatch(selector) {
    return this.read(`${firstMatch(selector)}.click()`);
  }

  focus(selector) {
    return this.read(`${firstMatch(selector)}.focus()`);
  }

  // The value of an expression in the page.
  async read(expression) {
    const reply = await this.send("Runtime.evaluate", {
      expression,
      awaitPromise: true,
      returnByValue: true,
    });
    if (reply.exceptionDetails) throw new Error(`${expression}: ${reply.result.description}`);
    return reply.result.value;
  }

  async until(condition) {
    for (let tries = 0; !(await this.read(condition)); tries++) {
      if (tries === 600) throw new Error(`This never came true: ${condition}`);
      await sleep(100);
    }
  }

  waitFor(selector) {
    return this.until(`${firstMatch(selector)} !== null`);
  }

  frames(count) {
    return this.read(`(async () => {
      for (let i = 0; i < ${count}; i++) await new Promise(requestAnimationFrame);
    })()`);
  }

  text(selector) {
    return this.read(`${firstMatch(selector)}.textContent`);
  }

  // What the screen shows of each match and a margin round it, as rows of [red, green, blue].
  async pictures(selector, margin = 0) {
    await this.read("Promise.allSettled(document.getAnimations().map((it) => it.finished))");
    const { data } = await this.send("Page.captureScreenshot");
    return this.read(`(async () => {
      const png = Uint8Array.from(atob("${data}"), (it) => it.charCodeAt(0));
      const pen = new OffscreenCanvas(innerWidth, innerHeight).getContext("2d");
      pen.drawImage(await createImageBitmap(new Blob([png])), 0, 0);
      return [...document.querySelectorAll(${JSON.stringify(selector)})].map((element) => {
        const box = element.getBoundingClientRect();
        const [x, y] = [box.left, box.top].map((it) => Math.round(it) - ${margin});
        const [right, bottom] = [box.right, box.bottom].map((it) => Math.round(it) + ${margin});
        const { data, width, height } = pen.getImageData(x, y, right - x, bottom - y);
        const pixel = (index) => [...data.slice(index * 4, index * 4 + 3)];
        return Array.from({ length: height }, (_, row) =>
          Array.from({ length: width }, (_, column) => pixel(row * width + column)));
      });
    })()`);
  }

  // `key` is what the key types, and `code` is its place on the keyboard.
  async press(key, code = key, { ctrl = false } = {}) {
    for (const type of ["keyDown", "keyUp"]) {
      await this.send("Input.dispatchKeyEvent", { type, key, code, modifiers: ctrl ? 2 : 0 });
    }
    await this.frames(1);
  }
}

async function serveSite() {
  const server = createServer(async (request, response) => {
    const path = request.url === "/" ? "/index.html" : request.url;
    const body = await readFile(join(process.env.SITE, path)).catch(() => null);
    response.writeHead(body ? 200 : 404, { "content-type": contentTypes[extname(path)] ?? "" });
    response.end(body);
  });
  await once(server.listen(0, loopback), "listening");
  return server;
}

// Each message on Chromium's pipes is JSON, and ends with a zero byte.
function connect(browser) {
  const waiting = new Map();
  let unread = "";
  let lastId = 0;
  browser.stdio[4].setEncoding("utf8").on("data", (chunk) => {
    const messages = (unread + chunk).split("\0");
    unread = messages.pop();
    for (const text of messages) {
      const { id, result, error } = JSON.parse(text);
      if (error) waiting.get(id).reject(new Error(error.message));
      else waiting.get(id)?.resolve(result);
    }
  });
  return (method, params = {}, sessionId) =>
    new Promise((resolve, reject) => {
      waiting.set(++lastId, { resolve, reject });
      browser.stdio[3].write(`${JSON.stringify({ id: lastId, method, params, sessionId })}\0`);
    });
}
