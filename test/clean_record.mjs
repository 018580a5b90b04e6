#!/usr/bin/env node
// A story that ended with a comparison comes back from the back/forward cache with a clean record.
import assert from "node:assert/strict";
import { withChromium } from "./chromium.mjs";

await withChromium(async (openTab) => {
  const tab = await openTab();
  await tab.visit("/?seed=42&kitchen=salmon&out=3");
  await tab.touch([[300, 160], [300, 140]]);
  await tab.press("h");
  await tab.playUntil("left alone");

  // The page is left with the mouse down, and never hears it let go.
  await tab.mouse("mousePressed", 300, 160, "left");
  await tab.visit("/?seed=7");
  await tab.mouse("mouseReleased", 300, 160, "left");
  await tab.goToKeptPage(-1);
  await tab.mouse("mouseMoved", 350, 160, "none");
  assert.deepEqual(await tab.texts(".count, aside h2"), ["3 of 36 salmon teams still out"]);
  await tab.playUntil("Everyone is home");
  assert.deepEqual(await tab.texts(".count, .verdict"), ["Everyone is home in 1:27.", "They found their own way."]);
});
