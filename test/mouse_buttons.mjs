#!/usr/bin/env node
// Only the left button's drag bends the wind. A page test's mouse can't drag with the others.
import assert from "node:assert/strict";
import { withChromium } from "./chromium.mjs";

const verdicts = {
  right: "They found their own way.",
  middle: "They found their own way.",
  left: "The same as left alone (0:18)",
};

await withChromium(async (openTab) => {
  const tab = await openTab();
  await tab.resize(960, 540);
  for (const [button, verdict] of Object.entries(verdicts)) {
    await tab.visit("/?seed=42&out=1");
    await tab.mouse("mousePressed", 800, 400, button);
    await tab.mouse("mouseMoved", 800, 300, button);
    await tab.mouse("mouseReleased", 800, 300, button);
    await tab.press("h");
    await tab.playUntil(verdict);
    assert.deepEqual(await tab.texts(".count, .verdict"), ["Everyone is home in 0:18.", verdict]);
  }
});
