// Measures the panels in many windows, with the browser's font at several sizes.
import assert from "node:assert/strict";
import { withChromium } from "./chromium.mjs";

// These are in paces. Any seed's lodges and their doors are inside the village, and a followed team
// keeps within its reach of the window's middle.
const village = { left: 100, top: 228, right: 275, bottom: 672 };
const teamReach = 27;

// This runs in the page.
function measure() {
  const boxes = (selector) => [...document.querySelectorAll(selector)].map((found) => found.getBoundingClientRect().toJSON());
  const mark = boxes(".mark .edge")[0];
  const lettered = document.querySelectorAll("h1, h2, header p, aside p, .figures li, footer button, footer small");
  return {
    panels: boxes("header, aside, .kitchens, .tools"),
    buttons: boxes("footer button"),
    spills: [...document.querySelectorAll("header, aside")].some((panel) => panel.scrollWidth > panel.clientWidth),
    headroom: boxes(".headroom")[0],
    team: mark && { x: mark.x + mark.width / 2, y: mark.y + mark.height / 2 },
    fonts: [...lettered].map((found) => parseFloat(getComputedStyle(found).fontSize)),
  };
}

function overlap(a, b) {
  return a.left < b.right && b.left < a.right && a.top < b.bottom && b.top < a.bottom;
}

export function roomForTeam({ width, height }) {
  const reach = teamReach * 7 * Math.min(Math.max(width, height) / 1600, Math.min(width, height) / 900);
  return { left: width / 2 - reach, top: height / 2 - reach, right: width / 2 + reach, bottom: height / 2 + reach };
}

// Two teams' `marks` on the screen, and their `places` in paces, tell how the page shows the valley.
function villageOnScreen({ width, height }, marks, places) {
  const scale = Math.hypot(marks[1].x - marks[0].x, marks[1].y - marks[0].y) / Math.hypot(places[1].x - places[0].x, places[1].y - places[0].y);
  const [from, to] = [[village.left, village.top], [village.right, village.bottom]].map(([x, y]) => {
    const [east, south] = [(x - places[0].x) * scale, (y - places[0].y) * scale];
    return height > width ? [marks[0].x + south, marks[0].y + east] : [marks[0].x + east, marks[0].y + south];
  });

  return { left: from[0], top: from[1], right: to[0], bottom: to[1] };
}

export function faultsOf(seen, { width, height }, keptClear) {
  const isOutside = (box) => box.left < 0 || box.top < 0 || box.right > width || box.bottom > height;
  const checks = {
    "a panel or a button is missing": seen.panels.length !== 4 || seen.buttons.length !== 13,
    "something is cut off": seen.spills || [...seen.panels, ...seen.buttons].some(isOutside),
    "one panel covers another": seen.panels.some((a) => seen.panels.some((b) => a !== b && overlap(a, b))),
    "a panel covers the team or the village": seen.panels.some((panel) => overlap(panel, keptClear)),
  };

  return Object.keys(checks).filter((fault) => checks[fault]);
}

async function showWholeValley(tab) {
  for (let k = 0; k < 8; k++) await tab.press("-");
  await tab.play(3);
}

export async function sweep(tab, screens, hasFrames = false) {
  const seen = [];
  for (const { width, height, font } of screens) {
    await tab.setFontSize(font);
    await tab.resize(width, height);
    if (hasFrames) await tab.play(0.1);
    seen.push(await tab.run(measure));
  }

  return seen;
}

// `windows` has widths and heights, and `fonts` begins with 16.
export function checkPanels(windows, fonts, hasTouch) {
  return withChromium(async (openTab) => {
    const tab = await openTab();
    await tab.send("Emulation.setTouchEmulationEnabled", { enabled: hasTouch });

    // In the first of these a pace is a pixel.
    const screens = [[1600, 900], ...windows].flatMap(([width, height]) => fonts.map((font) => ({ width, height, font })));
    const follow = async (address) => {
      await tab.visit(address);
      await tab.press("p");
      await tab.press("f");
      await tab.play(0.2);
      return sweep(tab, screens);
    };

    const longestHeading = await follow("/?seed=42&kitchen=seaweed-soup");
    const longestHabit = await follow("/?kitchen=spruce-tea");
    const closeUp = await follow("/?seed=42");
    await showWholeValley(tab);
    const byDay = await sweep(tab, screens, true);
    await tab.press("t");
    await showWholeValley(tab);
    const otherTeam = await sweep(tab, screens, true);

    await tab.visit("/?seed=42&out=1");
    await tab.resize(568, 320);
    await tab.touch([[500, 200], [500, 180]]);
    await tab.press("h");
    await tab.playUntil("left alone");
    await tab.press("f");
    await tab.play(0.2);
    const compared = await sweep(tab, screens);

    const faults = screens.flatMap((screen, k) => {
      const lodges = villageOnScreen(screen, [byDay[k].team, otherTeam[k].team], [byDay[0].team, otherTeam[0].team]);
      const found = [
        ...[longestHeading, longestHabit, closeUp].flatMap((seen) => faultsOf(seen[k], screen, roomForTeam(screen))),
        ...[byDay, otherTeam, compared].flatMap((seen) => faultsOf(seen[k], screen, lodges)),
      ];

      const usual = closeUp[k - (k % fonts.length)];
      if (closeUp[k].fonts.some((size, at) => size < usual.fonts[at])) found.push("text is smaller than at 16");
      if (compared[k].headroom.height !== byDay[k].headroom.height) found.push("the view moves at the end");
      return [...new Set(found)].map((fault) => `${screen.width} by ${screen.height} at ${screen.font}: ${fault}`);
    });

    assert.ok(faults.length === 0, `${faults.length} faults:\n${faults.join("\n")}`);
  });
}
