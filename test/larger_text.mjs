#!/usr/bin/env node
// With the browser's font set larger, the panels still fit, and the text grows where there's room.
import assert from "node:assert/strict";
import { withChromium } from "./chromium.mjs";
import { faultsOf, roomForTeam, sweep } from "./panels.mjs";

await withChromium(async (openTab) => {
  const tab = await openTab();
  await tab.visit("/?seed=42");
  await tab.press("f");
  await tab.play(2);
  assert.deepEqual(await tab.texts("aside h2"), ["Sockeye"]);

  const windows = [[320, 568], [390, 780], [568, 320], [701, 900]];
  const screens = windows.flatMap(([width, height]) => [20, 24].map((font) => ({ width, height, font })));
  for (const [k, seen] of (await sweep(tab, screens)).entries()) {
    assert.deepEqual([screens[k], ...faultsOf(seen, screens[k], roomForTeam(screens[k]))], [screens[k]]);
  }

  for (const [width, height] of [[1280, 720], [390, 780], [844, 390], [701, 900]]) {
    const [usual, larger] = await sweep(tab, [16, 24].map((font) => ({ width, height, font })));
    assert.ok(larger.fonts.every((size, k) => size > usual.fonts[k] * 1.2), `The text hardly grows at ${width} by ${height}.`);
  }

  const [usual, largest] = await sweep(tab, [16, 24].map((font) => ({ width: 1920, height: 1080, font })));
  assert.ok(largest.fonts.every((size, k) => Math.abs(size - usual.fonts[k] * 1.5) < 0.01));
});
