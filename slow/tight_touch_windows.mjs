#!/usr/bin/env node
// Lists the windows that have no room for a touch screen's larger controls. It takes the six bands
// out of site/style.css, and tries windows a quarter of a rem apart across and a rem apart down.
// Run `stet build` and then this, from the project's top.
import assert from "node:assert/strict";
import { test } from "node:test";
import { faultsAt, isPromised, openBusyPage } from "../test/layout_faults.mjs";

process.env.SITE ??= "site/tmp/site";
const rem = 16;

// These are the least heights of a wide window and a tall one, and then each whole rem.
const heights = [300 / rem, 550 / rem, ...Array.from({ length: 42 }, (_, step) => 19 + step)];
heights.sort((a, b) => a - b);

// This runs in the page, and returns how many blocks it took out.
function removeBands() {
  const { sheet } = document.querySelector("#css");
  const bands = [...sheet.cssRules].filter(
    (rule) => rule instanceof CSSContainerRule && rule.cssText.includes("var(--font-size)"),
  );

  for (const rule of bands) sheet.deleteRule([...sheet.cssRules].indexOf(rule));
  return bands.length;
}

test("the windows that need smaller controls, in rems", async (t) => {
  const page = await openBusyPage(t, {});
  assert.equal(await page.run(removeBands), 1);
  for (let width = 20; width <= 54; width += 0.25) {
    const tight = [];
    for (const height of heights) {
      if (!isPromised(width * rem, height * rem)) continue;
      const faults = await faultsAt(page, [[width * rem, height * rem]]);
      if (faults.length > 0) tight.push(height);
    }

    if (tight.length > 0) console.log(`${width} wide: ${tight.join(" ")} high`);
  }
});
