// Drives the built site in Chromium, for what test_tabs can't do: read every pixel, measure a line
// of text, tap with a finger's width, force colors, hear notes and refuse the clipboard.
import { spawn } from "node:child_process";
import { once } from "node:events";
import fs from "node:fs";
import http from "node:http";
import os from "node:os";
import path from "node:path";

const types = { ".html": "text/html", ".js": "text/javascript", ".svg": "image/svg+xml" };

function serveFile(request, response) {
  const { pathname } = new URL(request.url, "http://localhost");
  const file = path.join(process.env.SITE, pathname === "/" ? "index.html" : pathname);
  fs.readFile(file, (error, body) => {
    response.writeHead(error ? 404 : 200, { "content-type": types[path.extname(file)] ?? "" });
    response.end(body);
  });
}

// Returns a function that sends one command of the DevTools protocol, and waits for its result.
function connect(browser) {
  const waiting = new Map();
  let lastId = 0, unread = "";
  browser.stdio[4].setEncoding("utf8").on("data", text => {
    const messages = (unread + text).split("\0");
    unread = messages.pop();
    for (const message of messages.map(JSON.parse)) waiting.get(message.id)?.(message);
  });

  return (method, params, sessionId) => new Promise((resolve, reject) => {
    waiting.set(++lastId, ({ error, result }) => error ? reject(Error(error.message)) : resolve(result));
    browser.stdio[3].write(JSON.stringify({ id: lastId, method, params, sessionId }) + "\0");
  });
}

class Tab {
  constructor(send, origin) { Object.assign(this, { send, origin }); }

  // Runs a function in the page, where it sees nothing of this script but its arguments.
  async run(code, ...values) {
    const expression = `(${code})(...${JSON.stringify(values)})`;
    const { result, exceptionDetails } =
      await this.send("Runtime.evaluate", { expression, returnByValue: true, awaitPromise: true });
    if (exceptionDetails) throw Error(`${code.name} failed: ${exceptionDetails.exception.description}`);
    return result.value;
  }

  async nextFrame() { await this.run(() => new Promise(requestAnimationFrame)); }

  // A canvas is measured on one frame, and painted by the next.
  async settle() { for (const _ of [1, 2, 3]) await this.nextFrame(); }

  async waitFor(selector) {
    while (!await this.run(wanted => !!document.querySelector(wanted), selector));
    await this.settle();
  }

  async resize(width, height) {
    await this.send("Emulation.setDeviceMetricsOverride", { width, height, deviceScaleFactor: 1, mobile: false });
    await this.nextFrame();
  }

  async setTouchScreen(enabled) { await this.send("Emulation.setTouchEmulationEnabled", { enabled }); }

  async openBout(code) {
    await this.send("Page.navigate", { url: `${this.origin}/?bout=${code}` });
    await this.waitFor(".labels");
  }

  // Presses the button that has this label, or the one at `index` of several.
  async press(label, index = 0) {
    await this.run((label, index) => [...document.querySelectorAll("button")]
      .filter(button => (button.ariaLabel ?? button.textContent) === label).at(index).click(), label, index);
  }

  async click({ x, y }) {
    for (const type of ["mousePressed", "mouseReleased"]) {
      await this.send("Input.dispatchMouseEvent", { type, x, y, button: "left", clickCount: 1 });
    }
  }

  // The browser may move a tap to something else that the finger covers.
  async tap({ x, y }) {
    const finger = { x, y, radiusX: 12, radiusY: 12 };
    await this.run(() => { window.tapped = new Promise(done => addEventListener("mouseup", done, { once: true })); });
    await this.send("Input.dispatchTouchEvent", { type: "touchStart", touchPoints: [finger] });
    await this.send("Input.dispatchTouchEvent", { type: "touchEnd", touchPoints: [] });
    await this.run(() => window.tapped);
  }
}

// Runs `steps` with a tab and a function that reports a fault, and fails if any was reported.
export async function inChromium(steps) {
  const server = http.createServer(serveFile).listen(0, "127.0.0.1");
  await once(server, "listening");
  const profile = fs.mkdtempSync(path.join(os.tmpdir(), "midair-"));

  // Chromium won't start as root with its sandbox on.
  const flags = ["--headless", "--remote-debugging-pipe", `--user-data-dir=${profile}`];
  if (process.getuid() === 0) flags.push("--no-sandbox");
  const browser = spawn(process.env.CHROME_PATH ?? "chromium", flags, {
    stdio: ["ignore", "ignore", "ignore", "pipe", "pipe"],
    timeout: 300_000,
  });
  const closed = once(browser, "close");

  const send = connect(browser), faults = [];
  try {
    const { targetId } = await send("Target.createTarget", { url: "about:blank" });
    const { sessionId } = await send("Target.attachToTarget", { targetId, flatten: true });
    const origin = `http://127.0.0.1:${server.address().port}`;
    const tab = new Tab((method, params) => send(method, params, sessionId), origin);
    const quit = closed.then(() => { throw Error("Chromium quit, or ran out of time"); });
    await Promise.race([steps(tab, fault => faults.push(fault)), quit]);
  } finally {
    if (browser.exitCode === null && !browser.killed) send("Browser.close");
    await closed;
    server.close().closeAllConnections();
    await fs.promises.rm(profile, { recursive: true, force: true, maxRetries: 10 });
  }

  for (const fault of faults) console.log(fault);
  console.log(`${faults.length} faults`);
  if (faults.length > 0) process.exitCode = 1;
}
