#!/usr/bin/env node
// Plays the known hall on a wide screen and a phone, in ordinary and forced colors, and checks what
// the player can really see. site/src/playing.tests has that hall's figures.
import assert from "node:assert/strict";
import { withPage } from "./support/browser.mjs";
import { diaryOfLength } from "./support/diaries.mjs";

const diary = diaryOfLength(0);
const heard = ["35", "43", "1125", "2322"];
const waiting = ["245552", "1111112", "5666", "4515324"];
const longestWait = 62;

// The color of each block that the middle row of a box passes through. The seams between blocks
// are a pixel or two wide.
async function blocksIn(page, box) {
  const rows = await page.pixels(box);
  const runs = [];
  for (const color of rows[rows.length >> 1]) {
    if (runs.at(-1)?.color !== color) runs.push({ color, width: 0 });
    runs.at(-1).width += 1;
  }

  return runs.filter(run => run.width > 2).map(run => run.color);
}

async function colorInKey(page, label) {
  const entry = (await page.texts(".legend span")).indexOf(label);
  const [swatch] = await page.boxes(`.legend span:nth-child(${entry + 1}) i`);
  await page.run(() => document.querySelector(".legend").scrollIntoView());
  const colors = await blocksIn(page, swatch);
  const [background] = await blocksIn(page, { ...swatch, x: swatch.x + swatch.width + 1, width: 4 });
  await page.run(() => scrollTo(0, 0));
  assert.equal(colors.length, 1, `“${label}” has one color in the key`);
  assert.notEqual(colors[0], background, `“${label}” stands out from its background in the key`);
  return colors[0];
}

// `queues` has the scrolls of each petition that each line's tape should show.
async function checkTapesAgainstKey(page, tape, queues) {
  const greeting = await colorInKey(page, "Greeting a petitioner");
  const reading = await colorInKey(page, "Reading one scroll");
  assert.notEqual(greeting, reading, "greeting and reading have different colors");

  for (const [desk, queue] of queues.entries()) {
    const petitions = [];
    for (const box of await page.boxes(`.desk-${desk} ${tape} .blocks`)) {
      petitions.push(await blocksIn(page, box));
    }

    assert.deepEqual(
      petitions,
      [...queue].map(scrolls => [greeting, ...Array(Number(scrolls)).fill(reading)]),
      `each petition in line ${desk}’s ${tape} is a greeting and its scrolls, in the key’s colors`,
    );
  }
}

// An element with nothing in it is there for its color, whatever its class.
async function checkEveryMarkShows(page) {
  const marks = ".play :empty:not(svg *, .floor)";
  const boxes = await page.boxes(marks);
  assert.notEqual(boxes.length, 0);

  const [whole] = await page.boxes(".play");
  const [shown, hidden] = await page.pixelsWithAndWithout(marks, whole);
  const blank = boxes.filter(box => {
    const x = Math.floor(box.x + box.width / 2) - Math.round(whole.x);
    const y = Math.floor(box.y + box.height / 2) - Math.round(whole.y);
    return shown[y][x] === hidden[y][x];
  });
  assert.equal(blank.length, 0, `${blank.length} of ${boxes.length} marks can’t be seen`);
}

// Each petitioner who can be seen in a line, from left to right.
async function peopleSeen(page, desk) {
  const [room] = await page.boxes(`.desk-${desk} .room`);
  const everyone = `.desk-${desk} .petitioner`;
  const robes = await page.boxes(`${everyone} .robe`);
  const people = [];
  for (const [index, scrolls] of (await page.texts(`${everyone} .scroll-count`)).entries()) {
    const columns = await page.columnsShowing(`:nth-child(${index + 1} of ${everyone})`, room);
    if (columns.length > 0) people.push({ index, scrolls, robe: robes[index] });
  }

  return people.sort((first, second) => first.robe.x - second.robe.x);
}

async function checkLinesAtTea(page) {
  assert.equal(await page.countMoving(".petitioner"), 0, "everyone stands still at tea");
  const lines = [];
  for (const desk of waiting.keys()) lines.push(await peopleSeen(page, desk));
  assert.deepEqual(
    lines.map(line => line.map(person => person.scrolls).join("")),
    waiting,
    "the people who can be seen at tea are those who are waiting, in order",
  );
  return lines;
}

async function checkNobodyHasMoved(page, linesAtTea) {
  for (const [desk, line] of linesAtTea.entries()) {
    const robes = await page.boxes(`.desk-${desk} .petitioner .robe`);
    for (const { index, robe } of line) {
      assert.deepEqual(robes[index], robe, "the race starts with everyone where they stood at tea");
    }
  }
}

async function checkLedgersAreBlank(page) {
  const cards = await page.boxes(".clerk");
  assert.equal(cards.length, 4);
  for (const card of cards) {
    const columns = await page.columnsShowing(".ledger", card);
    assert.deepEqual(columns, [], "no ledger shows anything before the doors open");
  }
}

// A trail's whole width stands for the longest wait, and a seam or rounding may take a pixel or two.
async function checkTrailsEndAt(page, minute) {
  assert.deepEqual(await page.texts(".stopwatch strong"), Array(4).fill(`${minute} min`));
  const trails = await page.boxes(".trail");
  assert.equal(trails.length, 4);
  for (const trail of trails) {
    const columns = await page.columnsShowing(".trail", trail);
    const reach = (columns.at(-1) ?? -1) + 1;
    const expected = (trail.width * minute) / longestWait;
    assert.ok(
      Math.abs(reach - expected) <= 2,
      `at minute ${minute}, a trail is uncovered for ${reach} pixels, and not ${expected}`,
    );
  }
}

async function play(page) {
  await page.waitForText(".actions button", "Start watching");
  await checkLedgersAreBlank(page);

  await page.press("Start watching");
  await page.waitForText("h2", "Tea break. Pick your line!");
  assert.notEqual(await page.countMoving(".teacup"), 0, "motion is on");
  await page.freezeAfter(2000);
  const linesAtTea = await checkLinesAtTea(page);
  await checkEveryMarkShows(page);
  await checkTapesAgainstKey(page, ".ledger", heard);

  await page.holdTimersAt(".stopwatch strong", "0 min");
  await page.press("Join Maud’s line");
  await page.freezeAfter(1000);
  await checkTrailsEndAt(page, 0);
  await checkNobodyHasMoved(page, linesAtTea);

  await page.holdTimersAt(".stopwatch strong", "10 min");
  await page.waitForText(".stopwatch strong", "10 min");
  await page.freezeAfter(500);
  await checkTrailsEndAt(page, 10);

  await page.press("Skip");
  await page.waitForText("h2", "You picked the quickest line!");
  await page.freezeAfter(1000);
  await checkEveryMarkShows(page);
  await checkTapesAgainstKey(page, ".trail", waiting);
}

const windows = [[1280, 800], [390, 664]];
const colorSettings = [
  { "forced-colors": "none" },
  { "forced-colors": "active", "prefers-color-scheme": "light" },
  { "forced-colors": "active", "prefers-color-scheme": "dark" },
];

await Promise.all(windows.flatMap(([width, height]) => colorSettings.map(async media => {
  try {
    await withPage({ width, height, diary, media }, play);
  } catch (error) {
    console.error(`At ${width} by ${height}, with ${JSON.stringify(media)}:`, error);
    process.exitCode = 1;
  }
})));
