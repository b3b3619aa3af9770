// Finds what's wrong with the built site's layout, at any font size and with a touch screen too.
import assert from "node:assert/strict";
import { becomesTrue, openPage } from "./chromium.mjs";

// Whether README.md promises that the page fits a window of this many pixels.
export const isPromised = (width, height) => (width > height ? width >= 568 : height >= 550);

// The instruments are full, and there's an announcement. The page's scripts are then stopped, so
// that it stays that way.
export async function openBusyPage(t, options) {
  const page = await openPage(t, { width: 390, height: 800, ...options });
  await page.press("4", "t", "2", "t");
  assert.ok(await becomesTrue(() => page.text(".toast")));
  assert.equal(await page.text("#appetite"), "Too startled to eat.");
  await page.send("Emulation.setScriptExecutionDisabled", { value: true });
  await page.run(() => document.getAnimations().forEach((animation) => animation.finish()));
  return page;
}

export const setFontSize = (page, standard) =>
  page.send("Page.setFontSizes", { fontSizes: { standard } });

// This runs in the page, and says all that's wrong with its layout.
function findFaults(width, height) {
  const found = [];
  const shown = (selector) =>
    [...document.querySelectorAll(selector)].filter((part) =>
      part.checkVisibility({ visibilityProperty: true }),
    );

  const overlap = (a, b) =>
    a.left < b.right && b.left < a.right && a.top < b.bottom && b.top < a.bottom;

  const isInside = (a, b) =>
    b.left <= a.left && a.right <= b.right && b.top <= a.top && a.bottom <= b.bottom;

  // Each part has to be whole, inside the outer box and clear of the others.
  function check(selector, outer) {
    const parts = shown(selector);
    const boxes = parts.map((part) => part.getBoundingClientRect());
    for (const [index, box] of boxes.entries()) {
      const name = parts[index].id || parts[index].textContent;
      if (!isInside(box, outer)) found.push(`"${name}" sticks out`);
      if (boxes.slice(0, index).some((it) => overlap(it, box))) found.push(`"${name}" overlaps`);
      if (parts[index].scrollWidth > parts[index].clientWidth) found.push(`"${name}" is cut off`);
    }
  }

  const boxOf = (selector) => document.querySelector(selector).getBoundingClientRect();
  const whole = new DOMRect(0, 0, width, height);
  check(".glass, h1, #hint, .toast", whole);
  check("footer button", whole);
  check("#dial, .verdict, #appetite, #reaction .detail", boxOf("aside"));
  if (shown("footer button").length !== 9) found.push("a control is missing");
  if (boxOf("#dial").width < 64) found.push(`the diagram is ${boxOf("#dial").width} pixels across`);

  // At its shortest, the animal measures these shares of the clearing, rounded down. It's then 2.6
  // units long, by `room_to_swim` in site/src/layout.tests. And by `Camera.scale`, the clearing has
  // room for twice `reach_aside` across, and for `reach_up` and `reach_down` from top to bottom.
  const shareOfWidth = 0.677; // 2.6 / (2 * 1.92)
  const shareOfHeight = 0.728; // 2.6 / (1.7 + 1.87)
  const clearing = boxOf("#clearing");
  const length = Math.min(shareOfWidth * clearing.width, shareOfHeight * clearing.height);
  if (length < Math.min(width, height) / 2) found.push("the animal is too small");
  return found;
}

export async function faultsAt(page, windows) {
  const found = [];
  for (const [width, height] of windows) {
    await page.resize(width, height);
    const faults = await page.run(findFaults, width, height);
    found.push(...faults.map((fault) => `At ${width} by ${height}, ${fault}.`));
  }

  return found;
}
