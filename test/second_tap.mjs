#!/usr/bin/env node
// On a page that's been pinched larger, the browser pans to the question, so Erase can open under
// any spot. This checks that a press on it does nothing for a second, and erases after two.
import assert from "node:assert/strict";
import { setTimeout as sleep } from "node:timers/promises";
import { withPage } from "./support/browser.mjs";
import { diaryOfLength } from "./support/diaries.mjs";

const diary = diaryOfLength(1);
const erase = "dialog .danger";

async function ask(page) {
  await page.press("Start over");
  await page.waitForText(erase, "Erase");
}

async function afternoonsAfterErase(page) {
  await page.click(erase);
  await sleep(600);
  return page.run(() => JSON.parse(localStorage.diary).entries.length);
}

async function play(page) {
  await page.waitForText(".actions button", "Start watching");
  await page.press("Report");
  await page.waitForText(".scope", "Term 1");

  // The page's animations stand still, so that a slow machine can't be late.
  await page.send("Animation.setPlaybackRate", { playbackRate: 0 });
  for (const pause of [300, 600, 1000]) {
    await ask(page);
    await page.freezeAt(pause);
    assert.equal(await afternoonsAfterErase(page), 1, `a press after ${pause} ms erases nothing`);
    await page.press("Cancel");
    await page.run(async () => {
      while (document.querySelector("dialog")) await new Promise(requestAnimationFrame);
    });
  }

  await page.send("Animation.setPlaybackRate", { playbackRate: 1 });
  await ask(page);
  await page.freezeAfter(2000);
  assert.equal(await afternoonsAfterErase(page), 0, "a press after two seconds erases");
}

for (const motion of ["no-preference", "reduce"]) {
  const media = { "prefers-reduced-motion": motion };
  await withPage({ width: 1180, height: 750, diary, media }, play);
}
