// Drives the built site in Chromium, for what a page test can't do: keep a zoom, set the browser's
// font size, or restart its graphics. Time here is real.
import assert from "node:assert/strict";
import { spawn } from "node:child_process";
import { once } from "node:events";
import { mkdtemp, readFile, rm } from "node:fs/promises";
import { createServer } from "node:http";
import { tmpdir } from "node:os";
import { join } from "node:path";
import { setTimeout as sleep } from "node:timers/promises";

// Waits for `condition`, and says whether it came true. A busy machine needs the long default.
export async function becomesTrue(condition, milliseconds = 20_000) {
  const deadline = Date.now() + milliseconds;
  while (!(await condition())) {
    if (Date.now() > deadline) return false;
    await sleep(50);
  }

  return true;
}

async function serveSite() {
  const server = createServer(async (request, response) => {
    const path = request.url === "/" ? "/index.html" : request.url;
    const body = await readFile(join(process.env.SITE, path)).catch(() => null);
    const type = path.endsWith(".js") ? "text/javascript" : "text/html";
    response.writeHead(body ? 200 : 404, { "content-type": type }).end(body);
  });

  await once(server.listen(0, "127.0.0.1"), "listening");
  return server;
}

// Returns a function that sends a DevTools command, and gives its reply.
function connect(chromium) {
  const waiting = new Map();
  let lastId = 0, unread = "";
  chromium.stdio[4].setEncoding("utf8").on("data", (text) => {
    const messages = (unread + text).split("\0");
    unread = messages.pop();
    for (const message of messages.map(JSON.parse)) waiting.get(message.id)?.(message);
  });

  return async (method, params = {}, sessionId) => {
    const id = ++lastId;
    chromium.stdio[3].write(JSON.stringify({ id, method, params, sessionId }) + "\0");
    const { result, error } = await new Promise((resolve) => waiting.set(id, resolve));
    if (error) throw new Error(`${method}: ${error.message}`);
    return result;
  };
}

// Opens the page in a new browser, which ends with the test. It's paused, as for reduced motion.
// A phone heeds the page's viewport settings, and a laptop with a touch screen doesn't.
export async function openPage(test, { width, height, isPhone = false, flags = [] }) {
  const server = await serveSite();
  const profile = await mkdtemp(join(tmpdir(), "slug-"));
  const sandbox = process.env.STET_NO_BROWSER_SANDBOX ? ["--no-sandbox"] : [];
  const chromium = spawn(
    process.env.CHROME ?? process.env.CHROME_PATH ?? "chromium",
    ["--headless", "--remote-debugging-pipe", `--user-data-dir=${profile}`, ...sandbox, ...flags],
    { stdio: ["ignore", "ignore", "ignore", "pipe", "pipe"] },
  );

  const send = connect(chromium);
  test.after(async () => {
    send("Browser.close");
    await once(chromium, "exit");
    server.close();
    await rm(profile, { recursive: true, maxRetries: 10 });
  });

  const { targetId } = await send("Target.createTarget", { url: "about:blank" });
  const { sessionId } = await send("Target.attachToTarget", { targetId, flatten: true });
  const page = new Page((method, params) => send(method, params, sessionId), isPhone);
  await page.resize(width, height);
  await page.send("Emulation.setTouchEmulationEnabled", { enabled: true, maxTouchPoints: 5 });
  await page.send("Emulation.setEmulatedMedia", {
    features: [{ name: "prefers-reduced-motion", value: "reduce" }],
  });

  await page.load("Page.navigate", { url: `http://127.0.0.1:${server.address().port}/` });
  return page;
}

class Page {
  constructor(send, isPhone) {
    Object.assign(this, { send, isPhone });
  }

  // Runs a function in the page, and gives its result.
  async run(code, ...values) {
    const { result, exceptionDetails } = await this.send("Runtime.evaluate", {
      expression: `(${code})(...${JSON.stringify(values)})`,
      awaitPromise: true,
      returnByValue: true,
    });

    if (exceptionDetails) throw new Error(exceptionDetails.exception.description);
    return result.value;
  }

  async load(method, params) {
    await this.run(() => (window.isOld = true));
    await this.send(method, params);
    const isDrawn = () => !window.isOld && document.querySelector("#sea") !== null;
    assert.ok(await becomesTrue(() => this.run(isDrawn).catch(() => false)));
    await this.settle();
  }

  // Waits until the page has drawn all that it has heard of.
  async settle() {
    await this.run(async () => {
      for (let frame = 0; frame < 3; frame++) await new Promise(requestAnimationFrame);
    });
  }

  resize(width, height) {
    const metrics = { width, height, deviceScaleFactor: 1, mobile: this.isPhone };
    return this.send("Emulation.setDeviceMetricsOverride", metrics);
  }

  text(selector) {
    return this.run((selector) => document.querySelector(selector)?.textContent, selector);
  }

  async press(...keys) {
    for (const key of keys) {
      const event = { key, windowsVirtualKeyCode: key === "Escape" ? 27 : 0 };
      await this.send("Input.dispatchKeyEvent", { type: "keyDown", ...event });
      await this.send("Input.dispatchKeyEvent", { type: "keyUp", ...event });
    }

    await this.settle();
  }

  // Each step has the places of all the fingers on the screen. They lift after the last.
  async touch(...steps) {
    for (const [index, places] of steps.entries()) {
      // DevTools takes the page's pixels, which grow as it's zoomed.
      const scale = await this.run(async () => {
        await new Promise(requestAnimationFrame);
        return visualViewport.scale;
      });

      await this.send("Input.dispatchTouchEvent", {
        type: index === 0 ? "touchStart" : "touchMove",
        touchPoints: places.map(([x, y], id) => ({ x: x / scale, y: y / scale, id })),
      });
    }

    await this.send("Input.dispatchTouchEvent", { type: "touchEnd", touchPoints: [] });
    await this.settle();
  }

  // Where an element's middle is on the screen.
  middleOf(selector) {
    return this.run((selector) => {
      const { x, y, width, height } = document.querySelector(selector).getBoundingClientRect();
      const { offsetLeft, offsetTop, scale } = visualViewport;
      return [(x + width / 2 - offsetLeft) * scale, (y + height / 2 - offsetTop) * scale];
    }, selector);
  }

  // A selector for the one button whose name begins with these words. CSS can't match words, so
  // this marks the button.
  button(name) {
    return this.run((name) => {
      const buttons = [...document.querySelectorAll("button")].filter((button) =>
        (button.ariaLabel ?? button.textContent).startsWith(name),
      );

      if (buttons.length !== 1) throw new Error(`${buttons.length} buttons are named "${name}"`);
      buttons[0].dataset.name = name;
      return `[data-name="${name}"]`;
    }, name);
  }

  async tapButton(name) {
    await this.touch([await this.middleOf(await this.button(name))]);
  }
}
