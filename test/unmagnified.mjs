#!/usr/bin/env node
// A pinch never magnifies the page. A page test can't see that, since its tab undoes the browser's zoom.
import assert from "node:assert/strict";
import { withChromium } from "./chromium.mjs";

function stroke([x, y], [toX, toY]) {
  return Array.from({ length: 11 }, (_, step) => [x + ((toX - x) * step) / 10, y + ((toY - y) * step) / 10]);
}

await withChromium(async (openTab) => {
  const tab = await openTab();
  await tab.send("Emulation.setTouchEmulationEnabled", { enabled: true });
  await tab.resize(390, 780);
  await tab.visit("/?seed=42&kitchen=salmon&out=3");
  for (const upper of [[170, 690], [200, 420], [100, 40]]) {
    await tab.touch(stroke(upper, [110, upper[1] * 0.75]), stroke([220, 740], [280, 760]));
    await tab.play(1);
    assert.equal(await tab.run(() => visualViewport.scale), 1);
  }
});
