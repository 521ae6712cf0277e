#!/usr/bin/env node
// Times the report of a diary of 4,000 afternoons, in the built page.
import assert from "node:assert/strict";
import { withPage } from "./support/browser.mjs";
import { diaryOfLength } from "./support/diaries.mjs";

const diary = diaryOfLength(4000);

// Returns the milliseconds from pressing a button until the report on `scope` has been drawn.
function timeToShow(page, button, scope) {
  return page.run(async (button, scope) => {
    const start = performance.now();
    [...document.querySelectorAll("button")].find(one => one.textContent === button).click();
    do await new Promise(requestAnimationFrame);
    while (document.querySelector(".scope")?.textContent !== scope);
    await new Promise(requestAnimationFrame);
    return performance.now() - start;
  }, button, scope);
}

await withPage({ width: 390, height: 664, diary }, async page => {
  await page.waitForText(".actions button", "Start watching");
  for (const [button, scope] of [["Report", "Term 500"], ["All afternoons", "All afternoons"]]) {
    const time = await timeToShow(page, button, scope);
    console.log(`${scope}: ${Math.round(time)} ms`);
    assert.ok(time <= 1000, `${scope} took over a second to show`);
  }
});
