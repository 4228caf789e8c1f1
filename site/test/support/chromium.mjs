// Serves the built site on the loopback address, and drives it in a headless Chromium.
import { spawn } from "node:child_process";
import { once } from "node:events";
import { existsSync, mkdtempSync, readFileSync } from "node:fs";
import { rm } from "node:fs/promises";
import { createServer } from "node:http";
import { tmpdir } from "node:os";
import { delimiter, extname, join } from "node:path";

const types = { ".html": "text/html", ".js": "text/javascript", ".svg": "image/svg+xml" };

// `extras` has the text of some more files, by their addresses.
async function serve(folder, extras) {
  const server = createServer((request, response) => {
    const address = new URL(request.url, "http://site").pathname.replace(/\/$/, "/index.html");
    const file = join(folder, address);
    if (!(address in extras) && !existsSync(file)) return response.writeHead(404).end();
    response.writeHead(200, { "content-type": types[extname(address)] ?? "text/plain" });
    response.end(extras[address] ?? readFileSync(file));
  });
  await once(server.listen(0, "127.0.0.1"), "listening");
  return server;
}

function findChromium() {
  const names = ["chromium", "chromium-browser", "google-chrome"];
  const onPath = process.env.PATH.split(delimiter).flatMap((at) => names.map((it) => join(at, it)));
  const found = [process.env.CHROME_PATH, ...onPath].find((path) => path && existsSync(path));
  if (!found) throw new Error("Chromium isn't on the PATH.");
  return found;
}

// Returns a function that sends a DevTools command. Each message on the pipe ends in a zero byte.
function connect(chromium) {
  const waiting = new Map();
  let lastId = 0;
  let unread = "";
  chromium.stdio[4].setEncoding("utf8").on("data", (text) => {
    const messages = (unread + text).split("\0");
    unread = messages.pop();
    for (const { id, error, result } of messages.map((it) => JSON.parse(it))) {
      if (error) waiting.get(id)?.reject(new Error(error.message));
      else waiting.get(id)?.resolve(result);
      waiting.delete(id);
    }
  });
  chromium.on("exit", () => waiting.forEach(({ reject }) => reject(new Error("Chromium ended."))));
  return (method, params = {}, sessionId) =>
    new Promise((resolve, reject) => {
      waiting.set(++lastId, { resolve, reject });
      chromium.stdio[3].write(JSON.stringify({ id: lastId, method, params, sessionId }) + "\0");
    });
}

// An expression for the button with this label. It's the last, so that a dialog's comes before the
// page's own.
export function button(label) {
  const buttons = `[...document.querySelectorAll("button")]`;
  return `${buttons}.findLast((it) => (it.ariaLabel ?? it.textContent.trim()) === "${label}")`;
}

class Tab {
  constructor(send) {
    this.send = send;
  }

  async evaluate(expression, { userGesture = false } = {}) {
    const options = { expression, userGesture, awaitPromise: true, returnByValue: true };
    const { result, exceptionDetails } = await this.send("Runtime.evaluate", options);
    if (exceptionDetails) throw new Error(result.description);
    return result.value;
  }

  async waitFor(expression, complaint) {
    const deadline = Date.now() + 20_000;
    while (!(await this.evaluate(expression))) {
      if (Date.now() > deadline) throw new Error(complaint);
      await new Promise((resolve) => setTimeout(resolve, 20));
    }
  }

  async reload() {
    await this.evaluate("window.isStale = true");
    await this.send("Page.reload");
    const load = () => this.waitFor(`!window.isStale && !!document.querySelector("main")`, "The page didn't load.");

    // A question that's put to the old page fails if that goes before it answers.
    await load().catch((error) => (error.message.includes("navigated") ? load() : Promise.reject(error)));
  }

  async click(label) {
    await this.waitFor(`${button(label)}?.disabled === false`, `There's no ${label} to click.`);
    await this.evaluate(`${button(label)}.click()`, { userGesture: true });
  }

  // `details` are DevTools' own, such as `code` and `modifiers`.
  async press(key, details = {}) {
    const text = key.length === 1 ? key : "";
    await this.send("Input.dispatchKeyEvent", { type: "keyDown", key, text, ...details });
    await this.send("Input.dispatchKeyEvent", { type: "keyUp", key, ...details });
  }

  // No time passes between these keys, which real ones couldn't promise.
  pressAtOnce(...keys) {
    const steps = `for (const key of ${JSON.stringify(keys)}) {
      document.activeElement.dispatchEvent(new KeyboardEvent("keydown", { key, bubbles: true }));
    }`;
    return this.evaluate(steps, { userGesture: true });
  }

  // A phone's scroll bar lies over the page, and a desktop's takes room from it.
  resize(width, height, { mobile = false } = {}) {
    const device = { width, height, mobile, deviceScaleFactor: 1 };
    return this.send("Emulation.setDeviceMetricsOverride", device);
  }

  // Where each match is in the window.
  boxes(selector) {
    const matches = `[...document.querySelectorAll(${JSON.stringify(selector)})]`;
    return this.evaluate(`${matches}.map((it) => it.getBoundingClientRect().toJSON())`);
  }

  // `type` is "mousePressed", "mouseMoved" or "mouseReleased".
  mouse(type, { x, y, timestamp }, button = "left") {
    return this.send("Input.dispatchMouseEvent", { type, x, y, timestamp, button, clickCount: 1 });
  }
}

// Every tab runs `firstScript` before the page's own.
export async function startBrowser(folder, { extras, firstScript }) {
  const program = findChromium();
  const server = await serve(folder, extras);
  const profile = mkdtempSync(join(tmpdir(), "qin-"));
  const flags = ["--headless", "--remote-debugging-pipe", "--mute-audio", "--window-size=1280,900"];
  flags.push("--disable-background-networking", `--user-data-dir=${profile}`);
  if (process.env.STET_NO_BROWSER_SANDBOX === "1") flags.push("--no-sandbox");
  const chromium = spawn(program, flags, { stdio: ["ignore", "ignore", "ignore", "pipe", "pipe"] });
  const ended = once(chromium, "exit");
  const send = connect(chromium);

  async function withBlankTab(steps) {
    const { targetId } = await send("Target.createTarget", { url: "about:blank" });
    const { sessionId } = await send("Target.attachToTarget", { targetId, flatten: true });
    const tab = new Tab((method, params) => send(method, params, sessionId));
    try {
      await tab.send("Page.enable");
      await steps(tab);
    } finally {
      await send("Target.closeTarget", { targetId });
    }
  }

  return {
    withTab: (steps) =>
      withBlankTab(async (tab) => {
        await tab.send("Page.addScriptToEvaluateOnNewDocument", { source: firstScript });
        await tab.send("Page.navigate", { url: `http://127.0.0.1:${server.address().port}/` });
        await tab.waitFor(`!!document.querySelector("main")`, "The page didn't load.");
        await steps(tab);
      }),

    // Sets site data to "allow" or "block", as a person would in the settings.
    setSiteData: (setting) =>
      withBlankTab(async (tab) => {
        await tab.send("Page.navigate", { url: "chrome://settings/content/siteData" });
        await tab.waitFor("!!window.chrome?.settingsPrivate", "The settings didn't open.");
        const change = `chrome.settingsPrivate.setPref("generated.cookie_default_content_setting", "${setting}")`;
        if (!(await tab.evaluate(change))) throw new Error("The setting wasn't changed.");
      }),

    async close() {
      chromium.kill();
      await ended;
      server.close();
      server.closeAllConnections();
      // Its helpers may still be writing. Unlike rmSync, this looks for new files on each try.
      await rm(profile, { recursive: true, force: true, maxRetries: 10 });
    },
  };
}
