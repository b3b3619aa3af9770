#!/usr/bin/env node
// The page fits its window when the browser's font size is larger than usual, and with a touch
// screen's larger controls.
import assert from "node:assert/strict";
import { test } from "node:test";
import { openPage } from "./chromium.mjs";
import { faultsAt, isPromised, openBusyPage, setFontSize } from "./layout_faults.mjs";

const phones = [[320, 550], [360, 640], [390, 800], [568, 300]];

test("at 24 pixels, everything fits a phone", async (t) => {
  const page = await openBusyPage(t, { isPhone: true });
  await setFontSize(page, 24);
  assert.deepEqual(await faultsAt(page, phones), []);
});

// The size of each piece of text inside an element.
function textSizes(selector) {
  const texts = document.createTreeWalker(document.querySelector(selector), NodeFilter.SHOW_TEXT);
  const sizes = [];
  while (texts.nextNode()) {
    sizes.push(parseFloat(getComputedStyle(texts.currentNode.parentElement).fontSize));
  }

  return sizes;
}

// How many times larger the text is at 24 pixels than at 16. There's one figure if it's all alike.
async function growth(page, selector) {
  await setFontSize(page, 16);
  const usual = await page.run(textSizes, selector);
  await setFontSize(page, 24);
  const large = await page.run(textSizes, selector);
  return [...new Set(large.map((size, index) => (size / usual[index]).toFixed(2)))];
}

test("at 24 pixels, all of the notes' text is half as large again, and they fit", async (t) => {
  const page = await openPage(t, { width: 390, height: 800, isPhone: true });
  await page.tapButton("Notes");
  await page.run(() => (document.querySelector("details").open = true));
  for (const [width, height] of phones) {
    await page.resize(width, height);
    assert.deepEqual(await growth(page, "dialog"), ["1.50"]);
    const fits = (width, height) => {
      const notes = document.querySelector("dialog");
      const { right, bottom } = notes.querySelector("button").getBoundingClientRect();
      return notes.scrollWidth <= notes.clientWidth && right <= width && bottom <= height;
    };

    assert.ok(await page.run(fits, width, height), `they don't fit ${width} by ${height}`);
  }
});

test("where there's room, the words round the animal grow in full too", async (t) => {
  const page = await openBusyPage(t, {});
  await page.resize(1920, 1200);
  assert.deepEqual(await growth(page, "main"), ["1.50"]);
});

let seed = 1;

// A window that README.md promises. Small ones are likelier, and every run draws the same.
function drawWindow() {
  const draw = (least) => {
    seed = (seed * 48271) % 2147483647;
    return Math.floor(least * 4 ** (seed / 2147483647));
  };

  const [width, height] = [draw(320), draw(300)];
  return isPromised(width, height) ? [width, height] : drawWindow();
}

// These leave the least room for the diagram.
const tight = [[392, 550], [392, 640], [496, 550], [550, 550]];

// A touch screen has larger words on its controls.
for (const hasTouch of [true, false]) {
  test(`any window fits at any font size, with ${hasTouch ? "a finger" : "a mouse"}`, async (t) => {
    const page = await openBusyPage(t, {});
    await page.send("Emulation.setTouchEmulationEnabled", { enabled: hasTouch });
    const found = [];
    for (let size = 16; size <= 24; size++) {
      await setFontSize(page, size);
      const drawn = Array.from({ length: 50 }, drawWindow);
      const faults = await faultsAt(page, [...phones, ...tight, ...drawn]);
      found.push(...faults.map((fault) => `Font size ${size}: ${fault}`));
    }

    assert.deepEqual(found, []);
  });
}

// The limits, in rems, of the style sheet's six bands of windows that get smaller touch controls.
const bandWidths = [22.4, 23.25, 23.5, 35, 37, 44, 45.5, 46.5, 49, 51.25];
const bandHeights = [36, 37, 42, 44, 50, 56];

test("with a finger, the windows on each side of the tight bands' limits fit", async (t) => {
  const page = await openBusyPage(t, {});
  const sides = (limits) =>
    limits.flatMap((rems) => [0, 1].map((it) => Math.floor(rems * 16) + it));

  const heights = [300, 550, ...sides(bandHeights)];
  const windows = sides(bandWidths).flatMap((width) => heights.map((height) => [width, height]));
  assert.deepEqual(await faultsAt(page, windows.filter((size) => isPromised(...size))), []);
});
