#!/usr/bin/env node
// Plays the known hall from Start watching to its result, and checks that with reduced motion
// nothing moves in a line's picture, a ledger, a trail or the clock.
import assert from "node:assert/strict";
import { withPage } from "./support/browser.mjs";
import { diaryOfLength } from "./support/diaries.mjs";

const parts = [".scene", ".ledger", ".trail", ".clock"];

// This runs in the page. The events tell of even the shortest animation or transition in a style
// sheet, and a look at each frame finds one that code has started.
function noteWhatMoves(parts) {
  window.moved = new Set();
  const note = element => parts.filter(part => element.closest(part)).forEach(part => moved.add(part));
  for (const type of ["animationstart", "transitionrun"]) {
    addEventListener(type, event => note(event.target), { capture: true });
  }

  (function look() {
    for (const animation of document.getAnimations()) note(animation.effect.target);
    requestAnimationFrame(look);
  })();
}

async function partsThatMove(page) {
  await page.waitForText(".actions button", "Start watching");
  await page.run(noteWhatMoves, parts);
  await page.press("Start watching");
  await page.waitForText("h2", "Tea break. Pick your line!");
  await page.press("Join Tancred’s line");
  await page.waitForText("h2", "A ghost beat you by 13 minutes");
  await page.freezeAfter(500);
  return page.run(parts => parts.filter(part => moved.has(part)), parts);
}

// With motion on, all four are seen to move, so the check can't pass by missing them.
for (const [motion, expected] of [["reduce", []], ["no-preference", parts]]) {
  const media = { "prefers-reduced-motion": motion };
  await withPage({ width: 1280, height: 800, diary: diaryOfLength(0), media }, async page => {
    assert.deepEqual(await partsThatMove(page), expected, `what moves with “${motion}”`);
  });
}
