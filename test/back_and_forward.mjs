#!/usr/bin/env node
// Comes back to stories that the browser has kept, frozen, in its back/forward cache.
import assert from "node:assert/strict";
import { withChromium } from "./chromium.mjs";

await withChromium(async (openTab) => {
  const tab = await openTab();
  const words = () => tab.texts(".count, aside h2");
  const timeOut = async () => (await tab.texts(".figures li"))[0];

  console.log("A tab that was only hidden carries on.");
  await tab.visit("/?seed=42&kitchen=salmon");
  await tab.press("f");
  await tab.playUntil("35 of 36");
  assert.equal(await timeOut(), "Out 0:40");
  await (await openTab()).send("Page.bringToFront");
  await tab.until(() => document.hidden);
  await tab.send("Page.bringToFront");
  await tab.until(() => !document.hidden);
  await tab.play(2);
  assert.deepEqual(await words(), ["35 of 36 salmon teams still out", "Sockeye"]);
  assert.equal(await timeOut(), "Out 0:42");

  console.log("Back and Forward between typed addresses start each story afresh.");
  await tab.visit("/?seed=42&kitchen=wet-wool");
  await tab.press("f");
  await tab.play(8);
  await tab.goToKeptPage(-1);
  assert.deepEqual(await words(), ["36 of 36 salmon teams still out"]);
  await tab.goToKeptPage(1);
  assert.deepEqual(await words(), ["36 of 36 wet wool teams still out"]);
});

// The entries are made by typing, by N, and by adding a fragment, which doesn't load the page again.
await withChromium(async (openTab) => {
  console.log("From any entry in the history to any other, the story starts from its opening.");
  const tab = await openTab();
  await tab.visit("/?seed=42&out=1");
  await tab.visit("/?seed=42&out=1#door");
  await tab.press("n");
  await tab.visit("/?seed=42&out=1&kitchen=trout");
  const openings = [1, 1, 288, 1].map((out) => `${out} of 288 teams still out`);

  // This makes each of the twelve moves once.
  let here = 3;
  const stale = [];
  for (const there of [0, 1, 0, 2, 0, 3, 1, 2, 1, 3, 2, 3]) {
    await tab.press("f");
    await tab.play(1.5);
    await tab.go(there - here);
    await tab.play(0.3);
    const words = await tab.texts(".count, aside h2");
    await tab.press("f");
    await tab.play(0.2);
    const seen = [...words, (await tab.texts(".figures li"))[0]].join();
    if (seen !== `${openings[there]},Out 0:00`) stale.push(`${here} to ${there}: ${seen}`);
    here = there;
  }

  assert.deepEqual(stale, []);
});
