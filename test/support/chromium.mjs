// Opens the built site in Chromium, for what test_tabs can't do: force colors, and read pixels.
import { spawn } from "node:child_process";
import { once } from "node:events";
import { mkdtempSync, readFileSync, rmSync } from "node:fs";
import { createServer } from "node:http";
import { tmpdir } from "node:os";
import { extname, join } from "node:path";
import { Picture } from "./picture.mjs";

const contentTypes = { ".html": "text/html", ".js": "text/javascript", ".css": "text/css" };

async function serve(folder) {
  const server = createServer((request, response) => {
    const path = new URL(request.url, "http://site").pathname.replace(/\/$/, "/index.html");
    try {
      const body = readFileSync(join(folder, path));
      response.writeHead(200, { "content-type": contentTypes[extname(path)] }).end(body);
    } catch {
      response.writeHead(404).end();
    }
  });
  await once(server.listen(0, "127.0.0.1"), "listening");
  return server;
}

// Returns a function that sends a command of the DevTools protocol, and gives its result.
function connect(chromium) {
  const waiting = new Map();
  let lastId = 0, unread = "";
  chromium.stdio[4].setEncoding("utf8").on("data", (text) => {
    const messages = (unread + text).split("\0");
    unread = messages.pop();
    for (const { id, result, error } of messages.map((message) => JSON.parse(message))) {
      if (error) waiting.get(id)?.reject(new Error(error.message));
      else waiting.get(id)?.resolve(result);
      waiting.delete(id);
    }
  });
  return (method, params, sessionId) => new Promise((resolve, reject) => {
    waiting.set(++lastId, { resolve, reject });
    chromium.stdio[3].write(JSON.stringify({ id: lastId, method, params, sessionId }) + "\0");
  });
}

// Runs in the page before its own script. The game's frames come only when `playFor` makes them.
function takeOverFrames() {
  let now = 0, lastId = 0;
  const requests = new Map();
  window.requestAnimationFrame = (callback) => (requests.set(++lastId, callback), lastId);
  window.cancelAnimationFrame = (id) => requests.delete(id);
  window.playFor = async (milliseconds) => {
    for (const end = now + milliseconds; ; now += 100) {
      const due = [...requests.values()];
      requests.clear();
      for (const callback of due) callback(now);
      await scheduler.yield();
      if (now >= end) return;
    }
  };
}

class Tab {
  constructor(send) { this.send = send; }

  // Calls a function in the page, and returns its result.
  async run(action, ...args) {
    const expression = `(${action})(...${JSON.stringify(args)})`;
    const { result, exceptionDetails } =
      await this.send("Runtime.evaluate", { expression, awaitPromise: true, returnByValue: true });
    if (exceptionDetails) throw new Error(exceptionDetails.exception.description);
    return result.value;
  }

  waitFor(selector) {
    return this.run(async (selector) => {
      for (let tries = 0; !document.querySelector(selector); tries++) {
        if (tries > 3000) throw new Error(`nothing matches ${selector}`);
        await new Promise((resolve) => setTimeout(resolve, 10));
      }
    }, selector);
  }

  async boxes(selector) {
    await this.waitFor(selector);
    return this.run((selector) =>
      [...document.querySelectorAll(selector)].map((match) => match.getBoundingClientRect().toJSON()), selector);
  }

  async box(selector) { return (await this.boxes(selector))[0]; }

  async hover(selector) {
    const box = await this.box(selector);
    const middle = { x: box.x + box.width / 2, y: box.y + box.height / 2 };
    await this.send("Input.dispatchMouseEvent", { type: "mouseMoved", ...middle });
    return middle;
  }

  async click(selector) {
    const middle = await this.hover(selector);
    for (const type of ["mousePressed", "mouseReleased"]) {
      await this.send("Input.dispatchMouseEvent", { type, button: "left", clickCount: 1, ...middle });
    }
  }

  // The type is "keyDown" or "keyUp".
  space(type) {
    return this.send("Input.dispatchKeyEvent", { type, key: " ", code: "Space", text: " ", windowsVirtualKeyCode: 32 });
  }

  playFor(seconds) { return this.run((milliseconds) => playFor(milliseconds), Math.round(seconds * 1000)); }

  resize(width, height) {
    return this.send("Emulation.setDeviceMetricsOverride", { width, height, deviceScaleFactor: 1, mobile: false });
  }

  // Picks a cake by its position on the title, and waits for its briefing.
  async setUp(cake = 1) {
    await this.run((cake) => document.querySelector(`.cake:nth-child(${cake})`).click(), cake);
    await this.waitFor(".briefing");
  }

  async begin() {
    await this.click(".briefing .primary");
    await this.waitFor(".hold:enabled");
  }

  text(selector) { return this.run((selector) => document.querySelector(selector)?.textContent, selector); }

  async picture() {
    const { data } = await this.send("Page.captureScreenshot", { optimizeForSpeed: true });
    return new Picture(Buffer.from(data, "base64"));
  }
}

// Gives `steps` a function that opens the title in a tab with storage of its own.
export async function withChromium(steps) {
  const server = await serve(process.env.SITE);
  const profile = mkdtempSync(join(tmpdir(), "cake-"));
  const flags = ["--headless", "--remote-debugging-pipe", "--mute-audio", `--user-data-dir=${profile}`];

  // As for Stet's own page tests, whoever can't have Chromium's sandbox says so by this variable.
  if (process.env.STET_NO_BROWSER_SANDBOX === "1") flags.push("--no-sandbox");
  const stdio = ["ignore", "ignore", "ignore", "pipe", "pipe"];
  const chromium = spawn(process.env.CHROME_PATH ?? "chromium", flags, { stdio });
  const send = connect(chromium), closed = once(chromium, "close");

  async function openTab({ theme, hasForcedColors = false, size = [1280, 800], room = 1 }) {
    const { browserContextId } = await send("Target.createBrowserContext");
    const { targetId } = await send("Target.createTarget", { url: "about:blank", browserContextId });
    const { sessionId } = await send("Target.attachToTarget", { targetId, flatten: true });
    const tab = new Tab((method, params) => send(method, params, sessionId));
    await tab.resize(...size);
    await tab.send("Emulation.setFocusEmulationEnabled", { enabled: true });
    await tab.send("Emulation.setEmulatedMedia", {
      features: [
        { name: "prefers-color-scheme", value: theme },
        { name: "forced-colors", value: hasForcedColors ? "active" : "none" },
        { name: "prefers-reduced-motion", value: "reduce" },
      ],
    });
    await tab.send("Page.enable");
    await tab.send("Page.addScriptToEvaluateOnNewDocument", { source: `(${takeOverFrames})()` });
    await tab.send("Page.navigate", { url: `http://127.0.0.1:${server.address().port}/?room=${room}` });
    await tab.waitFor(".cake");
    return tab;
  }

  try {
    await steps(openTab);
  } finally {
    send("Browser.close");
    await closed;
    server.close();
    rmSync(profile, { recursive: true, force: true, maxRetries: 5 });
  }
}
