#!/usr/bin/env node
// The page fits its window when the browser's font size is larger than usual.
import assert from "node:assert/strict";
import { test } from "node:test";
import { becomesTrue, openPage } from "./chromium.mjs";

// The instruments are full, and there's an announcement. The page's scripts are then stopped, so
// that it stays that way.
async function openBusyPage(t, options) {
  const page = await openPage(t, { width: 390, height: 800, ...options });
  await page.press("4", "t", "2", "t");
  assert.ok(await becomesTrue(() => page.text(".toast")));
  assert.equal(await page.text("#appetite"), "Too startled to eat.");
  await page.send("Emulation.setScriptExecutionDisabled", { value: true });
  await page.run(() => document.getAnimations().forEach((animation) => animation.finish()));
  return page;
}

const setFontSize = (page, standard) => page.send("Page.setFontSizes", { fontSizes: { standard } });

// This runs in the page, and says all that's wrong with its layout.
function findFaults(width, height) {
  const found = [];
  const shown = (selector) =>
    [...document.querySelectorAll(selector)].filter((part) =>
      part.checkVisibility({ visibilityProperty: true }),
    );

  const overlap = (a, b) =>
    a.left < b.right && b.left < a.right && a.top < b.bottom && b.top < a.bottom;

  const isInside = (a, b) =>
    b.left <= a.left && a.right <= b.right && b.top <= a.top && a.bottom <= b.bottom;

  // Each part has to be whole, inside the outer box and clear of the others.
  function check(selector, outer) {
    const parts = shown(selector);
    const boxes = parts.map((part) => part.getBoundingClientRect());
    for (const [index, box] of boxes.entries()) {
      const name = parts[index].id || parts[index].textContent;
      if (!isInside(box, outer)) found.push(`"${name}" sticks out`);
      if (boxes.slice(0, index).some((it) => overlap(it, box))) found.push(`"${name}" overlaps`);
      if (parts[index].scrollWidth > parts[index].clientWidth) found.push(`"${name}" is cut off`);
    }
  }

  const boxOf = (selector) => document.querySelector(selector).getBoundingClientRect();
  const whole = new DOMRect(0, 0, width, height);
  check(".glass, h1, #hint, .toast", whole);
  check("footer button", whole);
  check("#dial, .verdict, #appetite, #reaction .detail", boxOf("aside"));
  if (shown("footer button").length !== 9) found.push("a control is missing");
  if (boxOf("#dial").width < 64) found.push(`the diagram is ${boxOf("#dial").width} pixels across`);

  // At its shortest, the animal measures these shares of the clearing.
  const length = Math.min(0.677 * boxOf("#clearing").width, 0.728 * boxOf("#clearing").height);
  if (length < Math.min(width, height) / 2) found.push("the animal is too small");
  return found;
}

async function faultsAt(page, windows) {
  const found = [];
  for (const [width, height] of windows) {
    await page.resize(width, height);
    const faults = await page.run(findFaults, width, height);
    found.push(...faults.map((fault) => `At ${width} by ${height}, ${fault}.`));
  }

  return found;
}

const phones = [[320, 550], [360, 640], [390, 800], [568, 300]];

test("at 24 pixels, everything fits a phone", async (t) => {
  const page = await openBusyPage(t, { isPhone: true });
  await setFontSize(page, 24);
  assert.deepEqual(await faultsAt(page, phones), []);
});

// The size of each piece of text inside an element.
function textSizes(selector) {
  const texts = document.createTreeWalker(document.querySelector(selector), NodeFilter.SHOW_TEXT);
  const sizes = [];
  while (texts.nextNode()) {
    sizes.push(parseFloat(getComputedStyle(texts.currentNode.parentElement).fontSize));
  }

  return sizes;
}

// How many times larger the text is at 24 pixels than at 16. There's one figure if it's all alike.
async function growth(page, selector) {
  await setFontSize(page, 16);
  const usual = await page.run(textSizes, selector);
  await setFontSize(page, 24);
  const large = await page.run(textSizes, selector);
  return [...new Set(large.map((size, index) => (size / usual[index]).toFixed(2)))];
}

test("at 24 pixels, all of the notes' text is half as large again, and they fit", async (t) => {
  const page = await openPage(t, { width: 390, height: 800, isPhone: true });
  await page.tapButton("Notes");
  await page.run(() => (document.querySelector("details").open = true));
  for (const [width, height] of phones) {
    await page.resize(width, height);
    assert.deepEqual(await growth(page, "dialog"), ["1.50"]);
    const fits = (width, height) => {
      const notes = document.querySelector("dialog");
      const { right, bottom } = notes.querySelector("button").getBoundingClientRect();
      return notes.scrollWidth <= notes.clientWidth && right <= width && bottom <= height;
    };

    assert.ok(await page.run(fits, width, height), `they don't fit ${width} by ${height}`);
  }
});

test("where there's room, the words round the animal grow in full too", async (t) => {
  const page = await openBusyPage(t, {});
  await page.resize(1920, 1200);
  assert.deepEqual(await growth(page, "main"), ["1.50"]);
});

let seed = 1;

// A window that README.md promises. Small ones are likelier, and every run draws the same.
function drawWindow() {
  const draw = (least) => {
    seed = (seed * 48271) % 2147483647;
    return Math.floor(least * 4 ** (seed / 2147483647));
  };

  const [width, height] = [draw(320), draw(300)];
  const isPromised = width > height ? width >= 568 : height >= 550;
  return isPromised ? [width, height] : drawWindow();
}

// These leave the least room for the diagram.
const tight = [[392, 550], [392, 640], [496, 550], [550, 550]];

// A touch screen has larger words on its controls.
for (const hasTouch of [true, false]) {
  test(`any window fits at any font size, with ${hasTouch ? "a finger" : "a mouse"}`, async (t) => {
    const page = await openBusyPage(t, {});
    await page.send("Emulation.setTouchEmulationEnabled", { enabled: hasTouch });
    const found = [];
    for (let size = 16; size <= 24; size++) {
      await setFontSize(page, size);
      const drawn = Array.from({ length: 50 }, drawWindow);
      const faults = await faultsAt(page, [...phones, ...tight, ...drawn]);
      found.push(...faults.map((fault) => `Font size ${size}: ${fault}`));
    }

    assert.deepEqual(found, []);
  });
}
