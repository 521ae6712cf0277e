// Opens the built site in Chromium, in real time, and reads what's on the screen. Stet's own tabs
// can't: they read no pixel outside a canvas, and a wait there finishes every transition.
import assert from "node:assert/strict";
import { spawn } from "node:child_process";
import { once } from "node:events";
import { mkdtemp, readFile, rm } from "node:fs/promises";
import { createServer } from "node:http";
import { tmpdir } from "node:os";
import { extname, join } from "node:path";

// No wait here has a limit of its own, so this ends any script that's stuck in one.
setTimeout(() => assert.fail("the page stopped getting anywhere"), 300_000).unref();

const contentTypes = { ".html": "text/html", ".js": "text/javascript", ".css": "text/css" };

async function serve(folder) {
  const server = createServer(async (request, response) => {
    const path = new URL(request.url, "http://localhost").pathname;
    const file = join(folder, path === "/" ? "index.html" : path);
    const body = await readFile(file).catch(() => null);
    const type = contentTypes[extname(file)] ?? "application/octet-stream";
    response.writeHead(body ? 200 : 404, { "content-type": type }).end(body);
  });
  await once(server.listen(0, "127.0.0.1"), "listening");
  return server;
}

// Chromium takes DevTools commands on one pipe and answers on another, and exits if they close.
function launch(profile) {
  const flags = ["--headless", "--remote-debugging-pipe", `--user-data-dir=${profile}`];
  flags.push("--disable-background-networking", "--disable-partial-raster", "--hide-scrollbars");

  // Stet's own tests go by this setting too.
  if (process.env.STET_NO_BROWSER_SANDBOX === "1") flags.push("--no-sandbox");
  const program = process.env.CHROME_PATH ?? process.env.CHROME ?? "chromium";
  const chromium = spawn(program, flags, { stdio: ["ignore", "ignore", "ignore", "pipe", "pipe"] });

  const waiting = new Map();
  let unread = "";
  chromium.stdio[4].setEncoding("utf8").on("data", chunk => {
    const messages = (unread + chunk).split("\0");
    unread = messages.pop();
    for (const message of messages.map(text => JSON.parse(text))) {
      waiting.get(message.id ?? message.method)?.(message);
    }
  });

  let sent = 0;
  const hear = key => new Promise(resolve => waiting.set(key, resolve));
  async function send(method, params, sessionId) {
    chromium.stdio[3].write(JSON.stringify({ id: ++sent, method, params, sessionId }) + "\0");
    const { result, error } = await hear(sent);
    if (error) throw new Error(`${method}: ${error.message}`);
    return result;
  }

  return { send, hear, exited: once(chromium, "exit") };
}

// This runs in the page, before its own code. A timer waits for as long as `heldAt` is on show, so
// even a slow machine can look at one exact minute.
function letTimersBeHeld() {
  const start = setTimeout;
  const isHeld = () => document.querySelector(heldAt.selector)?.textContent === heldAt.text;
  window.heldAt = null;
  window.setTimeout = (callback, delay) => start(async () => {
    if (heldAt) do await new Promise(requestAnimationFrame); while (isHeld());
    callback();
  }, delay);
}

// Runs `steps` on the page, with any `diary` saved. `media` sets media features, and motion is on
// unless it says otherwise. `prepare` runs in the page, before its own code.
export async function withPage({ width, height, diary, media, prepare = () => {} }, steps) {
  const server = await serve(process.env.SITE);
  const profile = await mkdtemp(join(tmpdir(), "quicker-line-"));
  const browser = launch(profile);
  try {
    const { targetId } = await browser.send("Target.createTarget", { url: "about:blank" });
    const { sessionId } = await browser.send("Target.attachToTarget", { targetId, flatten: true });
    const page = new Page((method, params) => browser.send(method, params, sessionId));
    const screen = { width, height, deviceScaleFactor: 1, mobile: false };
    const settings = Object.entries({ "prefers-reduced-motion": "no-preference", ...media });
    const features = settings.map(([name, value]) => ({ name, value }));
    const saving = diary === undefined ? "" : `localStorage.diary = ${JSON.stringify(diary)};`;
    const source = `${saving} (${letTimersBeHeld})(); (${prepare})()`;
    await page.send("Page.enable");
    await page.send("Emulation.setDeviceMetricsOverride", screen);
    await page.send("Emulation.setEmulatedMedia", { features });
    await page.send("Page.addScriptToEvaluateOnNewDocument", { source });

    const loaded = browser.hear("Page.loadEventFired");
    await page.send("Page.navigate", { url: `http://127.0.0.1:${server.address().port}/` });
    await loaded;
    await steps(page);
  } finally {
    browser.send("Browser.close");
    await browser.exited;
    server.close();
    await rm(profile, { recursive: true, maxRetries: 10 });
  }
}

class Page {
  constructor(send) {
    this.send = send;
  }

  // Calls `code` inside the page, so it can use only its arguments.
  async run(code, ...args) {
    const expression = `(${code})(...${JSON.stringify(args)})`;
    const options = { expression, awaitPromise: true, returnByValue: true };
    const { result, exceptionDetails } = await this.send("Runtime.evaluate", options);
    if (exceptionDetails) throw new Error(exceptionDetails.exception.description);
    return result.value;
  }

  waitForText(selector, text) {
    return this.run(async (selector, text) => {
      const isShown = () => document.querySelector(selector)?.textContent === text;
      while (!isShown()) await new Promise(requestAnimationFrame);
    }, selector, text);
  }

  holdTimersAt(selector, text) {
    return this.run(moment => void (heldAt = moment), { selector, text });
  }

  // Lets this much time pass on the screen, and then stops whatever is moving where it is.
  freezeAfter(milliseconds) {
    return this.run(async milliseconds => {
      const nextFrame = () => new Promise(requestAnimationFrame);
      const end = (await nextFrame()) + milliseconds;
      while ((await nextFrame()) < end);
      for (const animation of document.getAnimations()) animation.pause();
      await Promise.all(document.getAnimations().map(animation => animation.ready));
    }, milliseconds);
  }

  // Holds every animation at this much time after its start, however slow the machine is.
  freezeAt(milliseconds) {
    return this.run(async milliseconds => {
      for (const animation of document.getAnimations()) {
        animation.pause();
        animation.currentTime = milliseconds;
      }
      await new Promise(requestAnimationFrame);
    }, milliseconds);
  }

  // How many of the matches have an animation or a transition that's under way or yet to begin.
  countMoving(selector) {
    return this.run(selector => {
      const elements = [...document.querySelectorAll(selector)];
      return elements.filter(element => element.getAnimations({ subtree: true }).length > 0).length;
    }, selector);
  }

  press(label) {
    return this.run(label => {
      const buttons = [...document.querySelectorAll("button")];
      buttons.find(button => (button.ariaLabel ?? button.textContent) === label).click();
    }, label);
  }

  // Clicks the middle of a match that's in view, where `press` would reach a button that's covered.
  async click(selector) {
    const point = await this.run(selector => {
      const { x, y, width, height } = document.querySelector(selector).getBoundingClientRect();
      return { x: x + width / 2, y: y + height / 2 };
    }, selector);
    for (const type of ["mousePressed", "mouseReleased"]) {
      await this.send("Input.dispatchMouseEvent", { type, ...point, button: "left", clickCount: 1 });
    }
  }

  texts(selector) {
    return this.run(selector => {
      return [...document.querySelectorAll(selector)].map(element => element.textContent);
    }, selector);
  }

  // These are measured from the top left corner of the page, however it's scrolled.
  boxes(selector) {
    return this.run(selector => {
      return [...document.querySelectorAll(selector)].map(element => {
        const { x, y, width, height } = element.getBoundingClientRect();
        return { x: x + scrollX, y: y + scrollY, width, height };
      });
    }, selector);
  }

  // The colors in a box, as rows of numbers such as 0xe59a2b.
  async pixels(box) {
    const clip = { scale: 1 };
    for (const side of ["x", "y", "width", "height"]) clip[side] = Math.round(box[side]);
    const foot = box.y + box.height;
    const captureBeyondViewport = await this.run(foot => foot > scrollY + innerHeight, foot);
    const { data } = await this.send("Page.captureScreenshot", { clip, captureBeyondViewport });
    return this.run(async png => {
      const bytes = Uint8Array.from(atob(png), character => character.charCodeAt(0));
      const picture = await createImageBitmap(new Blob([bytes]));
      const { width, height } = picture;
      const canvas = new OffscreenCanvas(width, height).getContext("2d");
      canvas.drawImage(picture, 0, 0);
      const rgba = new DataView(canvas.getImageData(0, 0, width, height).data.buffer);
      const colorAt = (x, y) => rgba.getUint32(4 * (y * width + x)) >>> 8;
      return Array.from({ length: height }, (_, y) => {
        return Array.from({ length: width }, (_, x) => colorAt(x, y));
      });
    }, data);
  }

  // A box's pixels as they are, and with the matches hidden. Nothing in the box may be moving.
  async pixelsWithAndWithout(selector, box) {
    const setVisibility = (selector, value) => {
      for (const element of document.querySelectorAll(selector)) element.style.visibility = value;
    };
    const shown = await this.pixels(box);
    await this.run(setVisibility, selector, "hidden");
    const hidden = await this.pixels(box);
    await this.run(setVisibility, selector, "");
    return [shown, hidden];
  }

  // The columns of a box in which any match can be seen.
  async columnsShowing(selector, box) {
    const [shown, hidden] = await this.pixelsWithAndWithout(selector, box);
    return [...shown[0].keys()].filter(x => shown.some((row, y) => row[x] !== hidden[y][x]));
  }
}
