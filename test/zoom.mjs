#!/usr/bin/env node
// A zoom never leaves the controls out of reach.
import assert from "node:assert/strict";
import { test } from "node:test";
import { becomesTrue, openPage } from "./chromium.mjs";

const scaleOf = (page) => page.run(() => visualViewport.scale);

async function zoomTo(page, scale) {
  await page.send("Emulation.setPageScaleFactor", { pageScaleFactor: scale });
  await page.settle();
}

// Moves two fingers from one distance apart to another, round a place in the window.
function pinch(page, [x, y], from, to) {
  const gaps = [0, 1, 2, 3, 4, 5, 6].map((step) => from + ((to - from) * step) / 6);
  return page.touch(...gaps.map((gap) => [[x - gap / 2, y], [x + gap / 2, y]]));
}

function isWholePageInView(page) {
  return page.run(() => {
    const { offsetLeft: x, offsetTop: y, width, height } = visualViewport;
    return [...document.querySelectorAll("aside, footer button")].every((part) => {
      const box = part.getBoundingClientRect();
      return x <= box.left && box.right <= x + width && y <= box.top && box.bottom <= y + height;
    });
  });
}

for (const isPhone of [true, false]) {
  const device = isPhone ? "a phone" : "a laptop";

  test(`on ${device}, the notes can be enlarged, and the whole page comes back`, async (t) => {
    const page = await openPage(t, { width: 390, height: 800, isPhone });
    await page.tapButton("Notes");
    await pinch(page, [270, 130], 40, 160);
    assert.ok((await scaleOf(page)) > 1.2);
    await page.tapButton("Close");
    assert.equal(await page.text("dialog"), undefined);
    if ((await scaleOf(page)) > 1) await pinch(page, [195, 400], 300, 2);
    assert.ok(await isWholePageInView(page));
    await page.tapButton("Poke");
    assert.equal(await page.text(".tools [aria-pressed=true]"), "Poke");

    await pinch(page, await page.middleOf("#clearing"), 40, 300);
    const verdict = () => page.text("#reaction .verdict");
    assert.ok(await becomesTrue(async () => (await verdict()) === "Too rough! It flinched."));
    assert.equal(await scaleOf(page), 1);
  });
}

// Each of these tries to leave the page zoomed in, with the notes closed.
const beginnings = {
  async "in the notes, as far as it goes"(page) {
    await page.tapButton("Notes");
    await zoomTo(page, 10);
    assert.ok((await scaleOf(page)) >= 4);
    await page.press("Escape");
    assert.equal(await page.text("dialog"), undefined);
  },

  async "on the controls"(page) {
    await pinch(page, await page.middleOf(".tools"), 40, 240);
  },

  async "by the browser itself"(page) {
    await zoomTo(page, 1.1);
  },

  async "before a reload"(page) {
    await page.tapButton("Notes");
    await pinch(page, [195, 200], 40, 300);
    await page.load("Page.reload");
  },

  async "with the diagram filling the screen"(page) {
    await zoomTo(page, 4);
    await page.run(() => document.querySelector("#dial").scrollIntoView({ inline: "center" }));
  },
};

for (const isPhone of [true, false]) {
  const promise = isPhone ? "on a phone it ends by itself" : "on a laptop one pinch ends it";

  test(`however a zoom begins, ${promise}`, async (t) => {
    const [width, height] = isPhone ? [390, 800] : [800, 600];
    const page = await openPage(t, { width, height, isPhone });
    for (const [name, begin] of Object.entries(beginnings)) {
      await t.test(name, async () => {
        await zoomTo(page, 1);
        await begin(page);
        await page.settle();
        if (!isPhone) {
          assert.ok((await scaleOf(page)) > 1);
          await pinch(page, [400, 250], 600, 2);
        }

        assert.ok(await becomesTrue(async () => (await scaleOf(page)) === 1, 5000));
        assert.ok(await isWholePageInView(page));
      });
    }
  });
}
