#!/usr/bin/env node
// The board's words are whole in any window that holds one of the smallest sizes. This looks at
// each line of words, which a page test can't. site/src/layout.tests checks the boxes round them.
import assert from "node:assert/strict";
import { withChromium } from "./support/chromium.mjs";

const smallest = [[320, 568], [540, 520], [568, 280]];

// These include both sides of each size at which the layout changes.
const widths = [320, 360, 430, 539, 540, 567, 568, 600, 640, 690, 736, 737, 800, 890, 1024, 1090, 1366, 1920];
const heights = [280, 320, 390, 450, 512, 513, 520, 541, 568, 569, 601, 641, 691, 774, 775, 1200];

const sizes = widths
  .flatMap((width) => heights.map((height) => [width, height]))
  .filter(([width, height]) => smallest.some((least) => width >= least[0] && height >= least[1]));

// Runs in the page, and says what's wrong with any line of words that should show.
function findFaults() {
  const faults = [], lines = [];
  const isInside = (box, outer) =>
    outer.left <= box.left && box.right <= outer.right && outer.top <= box.top && box.bottom <= outer.bottom;
  const overlap = (a, b) => a.left < b.right && b.left < a.right && a.top < b.bottom && b.top < a.bottom;
  const boxOf = (element) => element.getBoundingClientRect();
  const blockOf = (element) => (getComputedStyle(element).display === "inline" ? blockOf(element.parentElement) : element);

  // A briefing may lie over the room and what's under it, whose words are then skipped, but no more.
  const briefing = document.querySelector(".briefing");
  if (briefing && overlap(boxOf(briefing), boxOf(document.querySelector(".places")))) {
    faults.push("the briefing covers the cards");
  }

  const walker = document.createTreeWalker(document.body, NodeFilter.SHOW_TEXT), range = new Range();
  while (walker.nextNode()) {
    const { data: words, parentElement: parent } = walker.currentNode;
    if (!/\w/.test(words) || !parent.checkVisibility({ visibilityProperty: true })) continue;
    if (boxOf(parent).width <= 1) continue; // It's only for a screen reader.
    if (briefing && parent.closest(".stage, .case, .under")) continue;
    let card = parent;
    while (getComputedStyle(card).backgroundColor === "rgba(0, 0, 0, 0)") card = card.parentElement;
    range.selectNodeContents(walker.currentNode);
    for (const line of range.getClientRects()) {
      // A line's box has some space round its letters.
      const ink = new DOMRect(line.x + 1, line.y + line.height / 6, line.width - 2, line.height * 2 / 3);
      if (ink.width <= 0) continue;
      const corners = [ink.left, ink.right].flatMap((x) => [[x, ink.top], [x, ink.bottom]]);
      const isOnTop = ([x, y]) => blockOf(document.elementFromPoint(x, y)) === blockOf(parent);
      if (!isInside(ink, new DOMRect(0, 0, innerWidth, innerHeight))) faults.push(`"${words}" leaves the window`);
      else if (!isInside(ink, boxOf(card))) faults.push(`"${words}" runs off its card`);
      else if (!corners.every(isOnTop)) faults.push(`"${words}" is covered`);
      else if (lines.some((other) => overlap(ink, other))) faults.push(`"${words}" runs into other words`);
      lines.push(ink);
    }
  }

  return faults;
}

const faults = new Map();

async function tryEverySize(tab) {
  for (const size of sizes) {
    await tab.resize(...size);
    for (const fault of await tab.run(findFaults)) {
      faults.set(fault, (faults.get(fault) ?? new Set()).add(size.join("x")));
    }
  }
}

await withChromium(async (openTab) => {
  for (const cake of [1, 2, 3, 4]) {
    // This room has the longest name in its briefing, and begins with the longest advice.
    const tab = await openTab({ theme: "light", room: 4 });
    await tab.setUp(cake);
    assert.equal(await tab.text(".briefing b"), "the armchair");
    await tryEverySize(tab);
    await tab.begin();
    await tab.playFor(1);
    assert.match(await tab.text(".advice"), /^Freeze on something/);
    await tryEverySize(tab);
  }

  // This is her longest warning, and the button's other label.
  const tab = await openTab({ theme: "light" });
  await tab.setUp();
  await tab.begin();
  await tab.space("keyDown");
  await tab.playFor(2.5);
  assert.equal(await tab.text(".warning-light"), "She's turning round…");
  await tryEverySize(tab);
});

for (const [fault, where] of faults) console.log(`${fault} at ${[...where].join(" ")}`);
assert.equal(faults.size, 0);
