#!/usr/bin/env node
// The picture outlasts a reset of the browser's graphics.
import assert from "node:assert/strict";
import { test } from "node:test";
import { setTimeout as sleep } from "node:timers/promises";
import { becomesTrue, openPage } from "./chromium.mjs";

// Only a canvas that's on a GPU can be lost, so this has one in software.
const flags = [
  "--enable-gpu",
  "--use-angle=swiftshader",
  "--enable-unsafe-swiftshader",
  "--ignore-gpu-blocklist",
  "--enable-gpu-rasterization",

  // These turn off multisampling. With that on, a busy Chromium doesn't always shade the same
  // drawing alike, and the pictures here are compared exactly.
  "--msaa_is_slow=1",
  "--msaa_is_slow_2=1",
  "--disable_chromium_framebuffer_multisample=1",
];

// Returns two seconds after the browser has restored the sea's canvas.
async function restartGraphics(page) {
  await page.run(() => {
    window.isRestored = false;
    document.querySelector("#sea").oncontextrestored = () => (window.isRestored = true);
  });

  await page.send("Browser.crashGpuProcess");
  assert.ok(await becomesTrue(() => page.run(() => window.isRestored), 60_000));
  await sleep(2000);
}

// A digest of each pixel of the sea and of the diagram, and what share of the sea is of each kind.
function look(page) {
  return page.run(async () => {
    const [sea, dial] = ["#sea", "#dial"].map((selector) => {
      // Reading the canvas itself would move it off the GPU.
      const canvas = document.querySelector(selector);
      const pen = new OffscreenCanvas(canvas.width, canvas.height).getContext("2d");
      pen.drawImage(canvas, 0, 0);
      return pen.getImageData(0, 0, canvas.width, canvas.height).data;
    });

    let water = 0, scarlet = 0, clear = 0;
    for (let at = 0; at < sea.length; at += 4) {
      const [red, green, blue, alpha] = sea.subarray(at, at + 4);
      if (alpha < 255) clear++;
      else if (blue > red + 15) water++;
      else if (red > 2 * green && red > 2 * blue) scarlet++;
    }

    const digests = await Promise.all([sea, dial].map((it) => crypto.subtle.digest("SHA-1", it)));
    const pixels = sea.length / 4;
    return {
      digests: digests.map((digest) => new Uint32Array(digest).join()),
      water: water / pixels,
      scarlet: scarlet / pixels,
      clear: clear / pixels,
    };
  });
}

test("after the graphics restart, the picture is what it would have been", async (t) => {
  const page = await openPage(t, { width: 800, height: 500, flags });
  await page.press("t");
  await sleep(5000);
  await restartGraphics(page);
  const swimming = await look(page);
  assert.equal(swimming.clear, 0);
  assert.ok(swimming.water > 0.7 && swimming.scarlet > 0.03);
  assert.equal(await page.text(await page.button("Notes")), "Notes 1/9");

  await page.press("p");
  const still = await look(page);
  assert.notDeepEqual(still.digests, swimming.digests);
  await restartGraphics(page);
  assert.deepEqual(await look(page), still);
});

// Runs before the page does, and lists every canvas that's drawn on, whether or not it's shown.
function listPens() {
  window.pens = new Set();
  const { getContext } = HTMLCanvasElement.prototype;
  HTMLCanvasElement.prototype.getContext = function (...options) {
    const pen = getContext.apply(this, options);
    pens.add(pen);
    return pen;
  };
}

// A browser restores each canvas in its own time, blank and with a new pen.
test("whichever canvas is lost, and however often, a still picture comes back", async (t) => {
  const page = await openPage(t, { width: 800, height: 500 });
  await page.send("Page.enable");
  await page.send("Page.addScriptToEvaluateOnNewDocument", { source: `(${listPens})()` });
  await page.load("Page.reload");
  const still = await look(page);
  const count = await page.run(() => pens.size);
  assert.ok(count >= 2);
  for (let loss = 0; loss < 2 * count; loss++) {
    await page.run((index) => {
      const pen = [...pens][index];
      pen.canvas.dispatchEvent(new Event("contextlost"));
      pen.reset();
      pen.canvas.dispatchEvent(new Event("contextrestored"));
    }, loss % count);

    await page.settle();
    assert.deepEqual(await look(page), still, `canvas ${loss % count} didn't come back`);
  }
});
