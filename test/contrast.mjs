#!/usr/bin/env node
// Words have a contrast of at least 4.5 to 1 with what's behind them, going by the pixels.
import assert from "node:assert/strict";
import { withChromium } from "./support/chromium.mjs";

const dismiss = "[role=alert] button";

// Runs in the page. It leaves out words that are only for a screen reader, or lie under something.
function findWords() {
  const walker = document.createTreeWalker(document.body, NodeFilter.SHOW_TEXT), found = [];
  while (walker.nextNode()) {
    const { data, parentElement } = walker.currentNode, range = new Range();
    range.selectNodeContents(walker.currentNode);
    const box = range.getClientRects()[0];
    if (!box || !/\w/.test(data) || parentElement.getBoundingClientRect().width <= 1) continue;
    const onTop = document.elementFromPoint(box.x + box.width / 2, box.y + box.height / 2);
    if (onTop === parentElement) found.push({ words: data.trim(), box: box.toJSON() });
  }

  return found;
}

// Measures all the words that show, which have to include these.
async function expectReadable(tab, ...expected) {
  const found = await tab.run(findWords), picture = await tab.picture();
  for (const words of expected) assert(found.some((it) => it.words === words), `"${words}" doesn't show`);
  const faint = found
    .map(({ words, box }) => ({ words, ratio: picture.contrastIn(box) }))
    .filter(({ ratio }) => ratio < 4.5);
  assert.deepEqual(faint, []);
}

function fillStorage() {
  for (let size = 1 << 22, key = 0; size >= 1; key++) {
    try {
      localStorage.setItem(key, "x".repeat(size));
    } catch {
      size >>= 1;
    }
  }
}

async function failToSave(tab) {
  await tab.run(fillStorage);
  await tab.click("[aria-label='Turn sound off']");
  await tab.waitFor(dismiss);
}

async function dismissNoticeOnPhone(tab) {
  await tab.setUp();
  await tab.begin();
  await tab.playFor(1);
  await failToSave(tab);
  await expectReadable(tab, "Dismiss");
  await tab.hover(dismiss);
  await expectReadable(tab, "Dismiss");
  await tab.click(dismiss);
  await tab.playFor(1);
  assert.equal(await tab.text("[role=alert]"), undefined);
  assert.equal(await tab.text("[role=timer]"), "7:02");
}

// The notice stays up throughout, since it's drawn in a different place on each screen.
async function readEveryScreen(tab) {
  await expectReadable(tab, "Which cake was it?", "Unforgivable");
  await tab.setUp(4);
  await failToSave(tab);
  await expectReadable(tab, "Act natural", "All cakes", "Dismiss");
  await tab.begin();
  await expectReadable(tab, "Her back is turned", "Dismiss");
  await tab.playFor(2.2);
  await expectReadable(tab, "She's turning round…");
  await tab.playFor(1);
  await expectReadable(tab, "She's watching you");
  await tab.click("[aria-label=Pause]");
  await tab.waitFor("dialog");
  await expectReadable(tab, "Carry on", "Start again", "Dismiss");
  await tab.click("dialog .primary");
  await tab.playFor(90);
  await tab.waitFor(".report");
  await expectReadable(tab, "Play again", "Where she was", "Curtains", "7:10", "Dismiss");
}

await withChromium(async (openTab) => {
  for (const theme of ["light", "dark"]) {
    await dismissNoticeOnPhone(await openTab({ theme, size: [390, 664] }));
    for (const size of [[1280, 1000], [390, 1400]]) {
      for (const hasForcedColors of [false, true]) await readEveryScreen(await openTab({ theme, size, hasForcedColors }));
    }
  }
});
