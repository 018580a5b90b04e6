#!/usr/bin/env node
// The sizes lie on both sides of each limit in style.css. Run `stet build` first, and then this with
// SITE=site/tmp/site.
import { checkPanels } from "../test/panels.mjs";

const longs = [568, 640, 700, 701, 721, 780, 852, 960, 1051, 1150, 1151, 1280, 1920];
const shorts = [320, 390, 480, 481, 568, 570, 571, 640, 700, 701, 780, 864, 1080];
const wide = longs.flatMap((long) => [...shorts.filter((short) => short < long), long - 1, long].map((short) => [long, short]));
const windows = wide.flatMap(([long, short]) => [[long, short], [short, long]]);
for (const hasTouch of [false, true]) {
  for (const font of [17, 20, 24]) await checkPanels(windows, { largerFonts: [font], hasTouch });
}
