#!/usr/bin/env node
// Words have a contrast of at least 4.5 to 1 with what's behind them, going by the pixels.
import assert from "node:assert/strict";
import { withChromium } from "./support/chromium.mjs";

const dismiss = "[role=alert] button";

function fillStorage() {
  for (let size = 1 << 22, key = 0; size >= 1; key++) {
    try {
      localStorage.setItem(key, "x".repeat(size));
    } catch {
      size >>= 1;
    }
  }
}

async function failToSave(tab) {
  await tab.run(fillStorage);
  await tab.click("[aria-label='Turn sound off']");
  await tab.waitFor(dismiss);
}

async function dismissNoticeOnPhone(tab) {
  await tab.setUp();
  await tab.begin();
  await tab.playFor(1);
  await failToSave(tab);
  assert.equal(await tab.text(dismiss), "Dismiss");
  const label = await tab.run((selector) => {
    const range = new Range();
    range.selectNodeContents(document.querySelector(selector));
    return range.getBoundingClientRect().toJSON();
  }, dismiss);
  const ratio = (await tab.picture()).contrastIn(label);
  assert(ratio >= 4.5, `"Dismiss" has a contrast of ${ratio.toFixed(1)}`);
  await tab.click(dismiss);
  await tab.playFor(1);
  assert.equal(await tab.text("[role=alert]"), undefined);
  assert.equal(await tab.text("[role=timer]"), "7:02");
}

await withChromium(async (openTab) => {
  for (const theme of ["light", "dark"]) {
    await dismissNoticeOnPhone(await openTab({ theme, size: [390, 664] }));
  }
});
