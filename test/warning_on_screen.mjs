#!/usr/bin/env node
// Takes the fewest heads four times, on a phone and a wide screen, and checks from the pixels that
// each word of the fourth result's warning can really be seen.
import assert from "node:assert/strict";
import { withPage } from "./support/browser.mjs";
import { diaryOfLength } from "./support/diaries.mjs";

const warning = ".forming p";
const sentence = "A habit may be forming: you keep taking the line with the fewest heads.";

// WCAG asks this of ordinary text, and gives the two formulas below.
const leastContrast = 4.5;

function luminance(color) {
  const [red, green, blue] = [16, 8, 0].map(shift => {
    const level = ((color >> shift) & 255) / 255;
    return level <= 0.04045 ? level / 12.92 : ((level + 0.055) / 1.055) ** 2.4;
  });
  return 0.2126 * red + 0.7152 * green + 0.0722 * blue;
}

function contrast(first, second) {
  const levels = [luminance(first) + 0.05, luminance(second) + 0.05];
  return Math.max(...levels) / Math.min(...levels);
}

// This runs in the page, before its own code, so that four previews don't take a minute.
function hurryTimers() {
  const start = setTimeout;
  window.setTimeout = (callback, delay) => start(callback, delay / 20);
}

async function takeFewestHeads(page) {
  await page.waitForText("h2", "Tea break. Pick your line!");
  await page.run(() => {
    const heads = lane => lane.querySelectorAll(".petitioner .walker:not(.gone)").length;
    const [shortest] = [...document.querySelectorAll(".lane")].sort((a, b) => heads(a) - heads(b));
    shortest.querySelector(".join").click();
  });
  await page.waitForText(".chosen .lure", "Fewest heads");
}

// Each word of the warning, and its box in the window.
function wordsShown(page) {
  return page.run(warning => {
    const texts = [...document.querySelector(warning).childNodes];
    return texts.flatMap(text => [...text.data.matchAll(/\S+/g)].map(({ 0: word, index }) => {
      const range = new Range();
      range.setStart(text, index);
      range.setEnd(text, index + word.length);
      return { word, box: range.getBoundingClientRect().toJSON() };
    }));
  }, warning);
}

async function checkWarning(page, width, height) {
  const words = await wordsShown(page);
  assert.equal(words.map(({ word }) => word).join(" "), sentence);

  const inked = [];
  for (const { word, box } of words) {
    const isInView = box.left >= 0 && box.top >= 0 && box.right <= width && box.bottom <= height;
    assert.ok(isInView, `“${word}” is in a window ${width} wide`);
    inked.push((await page.pixels(box)).flat());
  }

  // Only the ink goes, so what's left is the words' real background.
  await page.run(warning => (document.querySelector(warning).style.color = "transparent"), warning);
  for (const [index, { word, box }] of words.entries()) {
    const background = (await page.pixels(box)).flat();
    const most = Math.max(...inked[index].map((color, at) => contrast(color, background[at])));
    assert.ok(most >= leastContrast, `“${word}” has a contrast of ${most} in a window ${width} wide`);
  }
}

await Promise.all([[390, 664], [1280, 800]].map(([width, height]) => {
  return withPage({ width, height, diary: diaryOfLength(0), prepare: hurryTimers }, async page => {
    await page.waitForText(".actions button", "Start watching");
    for (const button of ["Start watching", "Next afternoon", "Next afternoon", "Next afternoon"]) {
      await page.press(button);
      await takeFewestHeads(page);
    }

    await page.freezeAfter(1000);
    await checkWarning(page, width, height);
  });
}));
