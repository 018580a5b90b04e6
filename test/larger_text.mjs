#!/usr/bin/env node
// With the browser's font set larger, the panels still fit, and the text grows where there's room.
import assert from "node:assert/strict";
import { withChromium } from "./chromium.mjs";
import { faultsOf, roomForTeam, screensOf, sweep } from "./panels.mjs";

await withChromium(async (openTab) => {
  const tab = await openTab();
  await tab.visit("/?seed=42");
  await tab.press("f");
  await tab.play(2);
  assert.deepEqual(await tab.texts("aside h2"), ["Sockeye"]);

  const screens = screensOf([[320, 568], [390, 780], [568, 320], [701, 900]], [20, 24]);
  const seenOn = await sweep(tab, screens);
  for (const screen of screens) {
    assert.deepEqual([screen, ...faultsOf(seenOn(screen), screen, roomForTeam(screen))], [screen]);
  }

  // The size of each piece of text in one window, with the font set to 16 and to 24.
  async function sizesIn(window) {
    const pair = screensOf([window], [16, 24]);
    return pair.map(await sweep(tab, pair)).map((seen) => seen.fonts);
  }

  for (const window of [[1280, 720], [390, 780], [844, 390], [701, 900]]) {
    const [usual, larger] = await sizesIn(window);
    assert.ok(larger.every((size, k) => size > usual[k] * 1.2), `The text hardly grows at ${window.join(" by ")}.`);
  }

  const [usual, largest] = await sizesIn([1920, 1080]);
  assert.ok(largest.every((size, k) => Math.abs(size - usual[k] * 1.5) < 0.01));
});
