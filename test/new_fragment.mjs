#!/usr/bin/env node
// Adding a fragment to the address starts the story again, though the page isn't loaded again.
import assert from "node:assert/strict";
import { withChromium } from "./chromium.mjs";

await withChromium(async (openTab) => {
  const tab = await openTab();
  await tab.resize(960, 540);
  await tab.visit("/?seed=42&out=1");
  await tab.press("f");
  await tab.playUntil("Out 0:05");
  await tab.visit("/?seed=42&out=1#again");
  await tab.play(0.2);
  assert.deepEqual(await tab.texts("aside"), []);

  await tab.press("f");
  await tab.play(0.1);
  const [name, time, , finds] = await tab.texts("aside h2, .figures li");
  assert.deepEqual([name, time, finds], ["Alcor", "Out 0:00", "no finds"]);
});
