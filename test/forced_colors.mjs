#!/usr/bin/env node
// With the browser's colors forced, as by a high contrast theme, the page still shows all that it
// says by color. A mark is plain if it has a contrast of 3 to 1.
import assert from "node:assert/strict";
import { withChromium } from "./support/chromium.mjs";
import { contrast, pointsIn } from "./support/picture.mjs";

const parts = ["hunch", "looks", "avoiding"];

function inset({ left, top, right, bottom }, pixels) {
  return { left: left + pixels, top: top + pixels, right: right - pixels, bottom: bottom - pixels };
}

function colorAlong(picture, box, fraction) {
  return picture.at(box.left + box.width * fraction, box.top + box.height / 2);
}

function expectPlain(one, other, what) {
  assert(contrast(one, other) >= 3, `${what} has a contrast of ${contrast(one, other).toFixed(1)}`);
}

async function expectFilled(tab, picture, selector, fraction) {
  const box = await tab.box(selector);
  expectPlain(colorAlong(picture, box, fraction - 0.02), colorAlong(picture, box, fraction + 0.02), selector);
}

async function expectBarsLikeKey(tab, picture) {
  const key = {};
  for (const part of parts) key[part] = picture.colorsIn(inset(await tab.box(`.legend .${part}`), 2));

  // The two solid parts differ in brightness and the third is striped, so none depends on its hue.
  expectPlain(key.hunch[0], key.looks[0], "a stare, beside her hunch,");
  expectPlain(key.avoiding[0], key.avoiding[1], "a stripe of avoidance");
  for (const place of ["curtains", "armchair", "toddler", "sofa", "plant", "cat", "piano"]) {
    const bar = await tab.box(`.place-${place} .bar`), empty = colorAlong(picture, bar, 0.56);
    const shown = ["hunch", place === "toddler" ? "looks" : "avoiding"];
    for (const part of shown) {
      const box = await tab.box(`.place-${place} .${part}`), [color] = picture.colorsIn(inset(box, 2));
      assert.deepEqual(color, key[part][0], `the ${place}'s ${part} is drawn as in the key`);
      expectPlain(color, empty, `the ${place}'s ${part}`);
    }

    const { right } = await tab.box(`.place-${place} .${shown[1]}`);
    assert(Math.abs((right - bar.left) / bar.width - 0.5) < 0.05, `the ${place}'s bar is about half full`);
  }
}

// How many pixels thick the line along the top of each card is.
async function cardEdges(tab, picture) {
  const page = picture.at(0, 0);
  return (await tab.boxes(".places li")).map(({ top, right }) =>
    [-4, -3, -2, -1, 0, 1, 2, 3, 4].filter((down) => contrast(picture.at(right - 20, top + down), page) >= 3).length);
}

async function glow(tab) {
  const stage = await tab.box(".stage");
  return (await tab.picture()).at(stage.left + stage.width / 3, stage.top + 2);
}

async function expectChart(tab) {
  const picture = await tab.picture();
  const marks = (await tab.boxes("figcaption i")).map((box) => colorAlong(picture, box, 0.5));
  assert.equal(new Set(marks.map(String)).size, 3, "the chart's key has three marks");
  const drawn = picture.colorsIn(await tab.box(".scroller")).map(String);
  for (const mark of marks) assert(drawn.includes(String(mark)), "each is in the chart");
  const labels = await tab.boxes("figure text");
  assert.equal(labels.length, 7 + 8);
  for (const label of labels) assert(picture.contrastIn(label) >= 4.5, "its places and times can be read");
}

// The evening is worked out in site/src/playing.tests.
async function stareAtToddler(tab) {
  await tab.setUp();
  await tab.begin();
  await tab.space("keyDown");
  const unlit = await glow(tab);
  await tab.playFor(2.9);
  const turning = await glow(tab);
  expectPlain(turning, unlit, "the glow as she turns");

  // Her search is 57% done, so the ring is filled on its right and not on its left.
  const ring = await tab.box(".lens"), searching = await tab.picture();
  expectPlain(colorAlong(searching, ring, 0.93), colorAlong(searching, ring, 0.07), "the ring");

  await tab.playFor(18.1);
  const picture = await tab.picture(), looking = await glow(tab);
  assert(looking[0] > 2 * looking[1] && String(looking) !== String(turning), "the glow is red as she watches");
  await expectBarsLikeKey(tab, picture);
  await expectFilled(tab, picture, ".case .bar", 690 / 800);
  await expectFilled(tab, picture, "progress", 21 / 70);
  const edges = await cardEdges(tab, picture), [toddlers] = edges.splice(2, 1);
  assert(edges.every((edge) => toddlers >= edge + 3), "only the toddler's card is lit");

  await tab.playFor(20);
  await tab.waitFor(".report");
  assert.match(await tab.text("h1"), /^Caught at 7:40/);
  await expectChart(tab);
}

// Runs in the page, and sorts the marks that show into kinds. A mark is any element with no words,
// such as a bar, a part of one, a picture or an icon. Those that are faded on purpose don't count.
function findMarks() {
  window.marks = Map.groupBy(
    [...document.querySelectorAll("main :not(svg *, :disabled, :disabled *)")].filter((element) => {
      const { width, height } = element.getBoundingClientRect();
      return !element.textContent && width >= 3 && height >= 3 && getComputedStyle(element).opacity === "1";
    }),
    (element) => `${element.parentElement.localName}.${element.parentElement.classList} > ${element.localName}.${element.classList}`,
  );
  return [...marks.keys()];
}

function setVisibility(kind, visibility) {
  for (const mark of marks.get(kind)) mark.style.visibility = visibility;
  return marks.get(kind).map((mark) => mark.getBoundingClientRect().toJSON());
}

// A mark shows if hiding it makes a plain difference to a twentieth of its box.
async function faintMarks(tab) {
  const faint = [], kinds = await tab.run(findMarks), shown = await tab.picture();
  assert(kinds.length > 0);
  for (const kind of kinds) {
    const boxes = await tab.run(setVisibility, kind, "hidden"), hidden = await tab.picture();
    await tab.run(setVisibility, kind, "");
    const shows = (box) => {
      const points = pointsIn(inset(box, -1));
      return points.filter((point) => contrast(shown.at(...point), hidden.at(...point)) >= 3).length >= points.length / 20;
    };
    if (!boxes.every(shows)) faint.push(kind);
  }

  return faint;
}

// In this room he lasts until bedtime, so her report and the title each have a star that's won.
async function lookAtEveryMark(tab) {
  await tab.setUp();
  await tab.begin();
  await tab.space("keyDown");
  await tab.playFor(21);
  const board = await faintMarks(tab);
  await tab.playFor(49);
  await tab.waitFor(".report .won");
  const report = await faintMarks(tab);
  await tab.click(".next-steps :last-child");
  await tab.waitFor(".cake .won");
  assert.deepEqual([...board, ...report, ...await faintMarks(tab)], []);
}

await withChromium(async (openTab) => {
  for (const theme of ["light", "dark"]) {
    await stareAtToddler(await openTab({ theme, hasForcedColors: true }));
    await lookAtEveryMark(await openTab({ theme, hasForcedColors: true, size: [1280, 1100], room: 18 }));
  }
});
