#!/usr/bin/env node
// Plays the known hall on a wide screen and a phone, and checks what the player can really see.
// site/src/playing.tests has that hall's figures.
import assert from "node:assert/strict";
import { withPage } from "./support/browser.mjs";

const diary = `{"seed":1,"entries":[]}`;

// The color of each block that the middle row of a box passes through. The seams between blocks
// are a pixel or two wide.
async function blocksIn(page, box) {
  const rows = await page.pixels(box);
  const runs = [];
  for (const color of rows[rows.length >> 1]) {
    if (runs.at(-1)?.color !== color) runs.push({ color, width: 0 });
    runs.at(-1).width += 1;
  }

  return runs.filter(run => run.width > 2).map(run => run.color);
}

async function colorInKey(page, label) {
  const entry = (await page.texts(".legend span")).indexOf(label);
  const [swatch] = await page.boxes(`.legend span:nth-child(${entry + 1}) i`);
  await page.run(() => document.querySelector(".legend").scrollIntoView());
  const colors = await blocksIn(page, swatch);
  await page.run(() => scrollTo(0, 0));
  assert.equal(colors.length, 1, `“${label}” has one color in the key`);
  return colors[0];
}

async function checkLedgerAgainstKey(page) {
  const greeting = await colorInKey(page, "Greeting a petitioner");
  const reading = await colorInKey(page, "Reading one scroll");
  assert.notEqual(greeting, reading, "greeting and reading have different colors");

  const [petition] = await page.boxes(".desk-0 .ledger .blocks");
  assert.deepEqual(
    await blocksIn(page, petition),
    [greeting, reading, reading, reading],
    "Osric’s first petition is a greeting and three scrolls, in the key’s colors",
  );
}

async function play(page) {
  await page.waitForText("Start watching");
  await page.press("Start watching");
  await page.waitForText("Tea break");
  await checkLedgerAgainstKey(page);
}

setTimeout(() => assert.fail("the page stopped getting anywhere"), 300_000).unref();

const windows = [[1280, 800], [390, 664]];
await Promise.all(windows.map(async ([width, height]) => {
  try {
    await withPage({ width, height, diary }, play);
  } catch (error) {
    console.error(`At ${width} by ${height}:`, error);
    process.exitCode = 1;
  }
}));
