#!/usr/bin/env node
// Plays two afternoons in a browser that allows the page no storage, which Stet's own tabs can't be.
import assert from "node:assert/strict";
import { withPage } from "./support/browser.mjs";

function blockStorage() {
  for (const name of ["localStorage", "sessionStorage"]) {
    Object.defineProperty(window, name, {
      get() {
        throw new DOMException("Access is denied for this document.", "SecurityError");
      },
    });
  }
}

await withPage({ width: 390, height: 664, prepare: blockStorage }, async page => {
  await page.waitForText(".actions button", "Start watching");
  for (const [day, button] of ["Start watching", "Next afternoon"].entries()) {
    await page.press(button);
    await page.waitForText("h2", "Tea break. Pick your line!");
    assert.deepEqual(await page.texts(".masthead > span"), [`Afternoon ${day + 1} of 8`]);
    assert.doesNotMatch(await page.run(() => document.body.innerText), /saved/);

    await page.click(".desk-0 .join");
    await page.waitForText(".actions button", "Skip");
    await page.press("Skip");
    await page.waitForText(".actions button:enabled", "Next afternoon");
    const [result] = await page.texts(".announcement");
    assert.match(result, /This pick couldn’t be saved on this device\./);
  }
});
