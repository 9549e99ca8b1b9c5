// Opens the built site in Chromium, for what Stet's test tabs can't emulate.
import assert from "node:assert";
import { spawn } from "node:child_process";
import { once } from "node:events";
import { existsSync, mkdtempSync, readFileSync, rmSync } from "node:fs";
import { createServer } from "node:http";
import { tmpdir } from "node:os";
import { extname, join } from "node:path";
import { setTimeout as sleep } from "node:timers/promises";

const types = { ".html": "text/html", ".js": "text/javascript", ".svg": "image/svg+xml" };

function findChromium() {
  const { CHROME, CHROME_PATH, PATH } = process.env;
  const names = ["chromium", "chromium-browser", "google-chrome", "chrome-headless-shell"];
  const onPath = PATH.split(":").flatMap((folder) => names.map((name) => join(folder, name)));
  const found = [CHROME, CHROME_PATH, ...onPath].find((it) => it && existsSync(it));
  if (!found) throw new Error("Chromium isn't on PATH, and CHROME_PATH doesn't name it.");
  return found;
}

function serve(request, response) {
  const file = join(process.env.SITE, request.url === "/" ? "index.html" : request.url);
  if (!existsSync(file)) return response.writeHead(404).end();
  response.writeHead(200, { "content-type": types[extname(file)] ?? "text/plain" });
  response.end(readFileSync(file));
}

// Gives a function that sends one command of the DevTools protocol.
function connect(chromium) {
  const waiting = new Map();
  let lastId = 0, unread = "";
  chromium.stdio[4].setEncoding("utf8").on("data", (chunk) => {
    const messages = (unread + chunk).split("\0");
    unread = messages.pop();
    for (const message of messages.map((it) => JSON.parse(it))) waiting.get(message.id)?.(message);
  });

  return async (method, params = {}, sessionId) => {
    const id = ++lastId;
    chromium.stdio[3].write(JSON.stringify({ id, method, params, sessionId }) + "\0");
    const { result, error } = await new Promise((resolve) => waiting.set(id, resolve));
    if (error) throw new Error(`${method}: ${error.message}`);
    return result;
  };
}

// This runs in the page. It gives each pixel's luminance as WCAG reckons it, scaled to a byte.
async function luminances(png) {
  const bytes = Uint8Array.from(atob(png), (char) => char.charCodeAt(0));
  const image = await createImageBitmap(new Blob([bytes]));
  const context = new OffscreenCanvas(image.width, image.height).getContext("2d");
  context.drawImage(image, 0, 0);
  const { data, width } = context.getImageData(0, 0, image.width, image.height);
  const linear = Array.from({ length: 256 }, (_, it) =>
    255 * (it <= 10 ? it / 3294.6 : ((it / 255 + 0.055) / 1.055) ** 2.4));
  let text = "";
  for (let i = 0; i < data.length; i += 4) {
    const [red, green, blue] = [linear[data[i]], linear[data[i + 1]], linear[data[i + 2]]];
    text += String.fromCharCode(Math.round(0.2126 * red + 0.7152 * green + 0.0722 * blue));
  }

  return { width, levels: btoa(text) };
}

export const contrast = (a, b) => (Math.max(a, b) / 255 + 0.05) / (Math.min(a, b) / 255 + 0.05);

class Page {
  constructor(send, origin) {
    Object.assign(this, { send, origin });
  }

  // Runs a function in the page, so it can't use any of the caller's variables.
  async run(code, ...args) {
    const { result, exceptionDetails } = await this.send("Runtime.evaluate", {
      expression: `(${code})(...${JSON.stringify(args)})`,
      awaitPromise: true,
      returnByValue: true,
    });

    if (exceptionDetails) throw new Error(exceptionDetails.exception.description);
    return result.value;
  }

  settle() {
    return this.run(async () => {
      await new Promise(requestAnimationFrame);
      for (const animation of document.getAnimations()) animation.finish();
    });
  }

  async emulate({ scheme, isForced }) {
    await this.send("Emulation.setEmulatedMedia", {
      features: [
        { name: "forced-colors", value: isForced ? "active" : "none" },
        { name: "prefers-color-scheme", value: scheme },
      ],
    });

    await this.settle();
  }

  // Each visit is a first one.
  async visit(fragment = "") {
    const hasGrid = () => this.run(() => document.querySelector("#grid") !== null);
    await this.send("Page.navigate", { url: "about:blank" });
    while (await hasGrid()) await sleep(20);
    await this.send("Storage.clearDataForOrigin", { origin: this.origin, storageTypes: "all" });
    await this.send("Page.navigate", { url: `${this.origin}/${fragment}` });
    while (!(await hasGrid())) await sleep(20);
    await this.settle();
  }

  // The target is a button's text, or else a selector.
  async click(target) {
    await this.run((target) => {
      const buttons = [...document.querySelectorAll("button, [role=menuitem]")];
      (buttons.find((it) => it.textContent.trim() === target) ?? document.querySelector(target)).click();
    }, target);

    await this.settle();
  }

  box(selector) {
    return this.run((it) => document.querySelector(it).getBoundingClientRect().toJSON(), selector);
  }

  // The luminances in a part of the screen. `at` takes a point of the screen.
  async picture({ x, y, width, height }, scale = 1) {
    const [left, top] = [Math.floor(x), Math.floor(y)];
    const clip = { x: left, y: top, width: Math.ceil(width) + 1, height: Math.ceil(height) + 1, scale };
    const { data } = await this.send("Page.captureScreenshot", { clip, optimizeForSpeed: true });
    const shot = await this.run(luminances, data);
    const levels = Buffer.from(shot.levels, "base64");
    const at = (x, y) =>
      levels[Math.floor((y - top) * scale) * shot.width + Math.floor((x - left) * scale)];
    return { levels, at };
  }
}

export async function withPage(steps) {
  const server = createServer(serve).listen(process.env.PORT ?? 0, "127.0.0.1");
  await once(server, "listening");
  const profile = mkdtempSync(join(tmpdir(), "chromium-"));

  // It only ever sees this site, and its sandbox won't start in a container.
  const flags = ["--headless", "--no-sandbox", "--remote-debugging-pipe", `--user-data-dir=${profile}`];
  const chromium = spawn(findChromium(), flags, { stdio: ["ignore", "ignore", "ignore", "pipe", "pipe"] });
  const exited = once(chromium, "exit");
  const send = connect(chromium);
  try {
    const { targetId } = await send("Target.createTarget", { url: "about:blank" });
    const { sessionId } = await send("Target.attachToTarget", { targetId, flatten: true });
    const origin = `http://127.0.0.1:${server.address().port}`;
    const page = new Page((method, params) => send(method, params, sessionId), origin);
    const screen = { width: 1280, height: 1000, deviceScaleFactor: 1, mobile: false };
    await page.send("Emulation.setDeviceMetricsOverride", screen);
    const tooLong = sleep(300_000, null, { ref: false }).then(() => assert.fail("The page hangs."));
    await Promise.race([steps(page), tooLong]);
  } finally {
    send("Browser.close");
    await exited;
    server.close();
    rmSync(profile, { recursive: true, force: true, maxRetries: 5 });
  }
}

// Reports each thing that's wrong, and goes on to the next.
export function expect(isRight, what) {
  if (isRight) return;
  console.error(`failed: ${what}`);
  process.exitCode = 1;
}
