// Measures the panels on many screens, each of which is a window's size and the browser's font size.
// site/src/layout.tests lists all of the layout's checks.
import assert from "node:assert/strict";
import { withChromium } from "./chromium.mjs";

// These are in paces. Any seed's lodges and their doors are inside the village, and a followed team
// keeps within its reach of the window's middle.
const village = { left: 100, top: 228, right: 275, bottom: 672 };
const teamReach = 27;

const usualFont = 16;

// On this screen a pace is a pixel, so a followed team's mark tells its place in the country.
const trueToScale = { width: 1600, height: 900, font: usualFont };

// This runs in the page.
function measure() {
  const boxes = (selector) => [...document.querySelectorAll(selector)].map((found) => found.getBoundingClientRect().toJSON());
  const mark = boxes(".mark .edge")[0];
  const lettered = document.querySelectorAll("h1, h2, header p, aside p, .figures li, footer button, footer small");
  return {
    panels: boxes("header, aside, .kitchens, .tools"),
    buttons: boxes("footer button"),
    spills: [...document.querySelectorAll("header, aside")].some((panel) => panel.scrollWidth > panel.clientWidth),
    headroom: boxes(".headroom")[0],
    team: mark && { x: mark.x + mark.width / 2, y: mark.y + mark.height / 2 },
    fonts: [...lettered].map((found) => parseFloat(getComputedStyle(found).fontSize)),
  };
}

function overlap(a, b) {
  return a.left < b.right && b.left < a.right && a.top < b.bottom && b.top < a.bottom;
}

export function roomForTeam({ width, height }) {
  const reach = teamReach * 7 * Math.min(Math.max(width, height) / 1600, Math.min(width, height) / 900);
  return { left: width / 2 - reach, top: height / 2 - reach, right: width / 2 + reach, bottom: height / 2 + reach };
}

// The marks of two teams, from two sweeps of the whole valley, tell how a screen shows the village.
function villageOn(screen, sweeps) {
  const [marks, places] = [screen, trueToScale].map((shown) => sweeps.map((seenOn) => seenOn(shown).team));
  const apart = ([one, other]) => Math.hypot(other.x - one.x, other.y - one.y);
  const [[mark], [place], scale] = [marks, places, apart(marks) / apart(places)];
  const [from, to] = [[village.left, village.top], [village.right, village.bottom]].map(([x, y]) => {
    const [east, south] = [(x - place.x) * scale, (y - place.y) * scale];
    return screen.height > screen.width ? [mark.x + south, mark.y + east] : [mark.x + east, mark.y + south];
  });

  return { left: from[0], top: from[1], right: to[0], bottom: to[1] };
}

export function faultsOf(seen, { width, height }, keptClear) {
  const isOutside = (box) => box.left < 0 || box.top < 0 || box.right > width || box.bottom > height;
  const faults = {
    "a panel or a button is missing": seen.panels.length !== 4 || seen.buttons.length !== 13,
    "something is cut off": seen.spills || [...seen.panels, ...seen.buttons].some(isOutside),
    "one panel covers another": seen.panels.some((a) => seen.panels.some((b) => a !== b && overlap(a, b))),
    "a panel covers the team or the village": seen.panels.some((panel) => overlap(panel, keptClear)),
  };

  return Object.keys(faults).filter((fault) => faults[fault]);
}

async function showWholeValley(tab) {
  for (let k = 0; k < 8; k++) await tab.press("-");
  await tab.play(3);
}

export function screensOf(windows, fonts) {
  return windows.flatMap(([width, height]) => fonts.map((font) => ({ width, height, font })));
}

function nameOf({ width, height, font }) {
  return `${width} by ${height} at ${font}`;
}

// Measures the page on each screen, and returns a function that gives what was seen on one. The
// panels need no frame to move, but a team's mark does.
export async function sweep(tab, screens, { movesMark = false } = {}) {
  const seen = new Map();
  for (const screen of screens) {
    await tab.setFontSize(screen.font);
    await tab.resize(screen.width, screen.height);
    if (movesMark) await tab.play(0.1);
    seen.set(nameOf(screen), await tab.run(measure));
  }

  return (screen) => seen.get(nameOf(screen));
}

// Brings the page to each of the scenes that are hardest to fit, and sweeps it there.
async function sweepScenes(tab, screens) {
  const following = async (address) => {
    await tab.visit(address);
    await tab.press("p");
    await tab.press("f");
    await tab.play(0.2);
    return sweep(tab, screens);
  };

  const longestHeading = await following("/?seed=42&kitchen=seaweed-soup");
  const longestHabit = await following("/?kitchen=spruce-tea");
  const closeUp = await following("/?seed=42");
  await showWholeValley(tab);
  const byDay = await sweep(tab, screens, { movesMark: true });
  await tab.press("t");
  await showWholeValley(tab);
  const otherTeam = await sweep(tab, screens, { movesMark: true });

  await tab.visit("/?seed=42&out=1");
  await tab.resize(568, 320);
  await tab.touch([[500, 200], [500, 180]]);
  await tab.press("h");
  await tab.playUntil("left alone");
  await tab.press("f");
  await tab.play(0.2);
  const compared = await sweep(tab, screens);
  return { longestHeading, longestHabit, closeUp, byDay, otherTeam, compared };
}

// Each check answers for one rule. It's given a screen and the scenes, and lists what's wrong there.
const checks = [
  function panelsFitRoundFollowedTeam(screen, { longestHeading, longestHabit, closeUp }) {
    return [longestHeading, longestHabit, closeUp].flatMap((seenOn) => faultsOf(seenOn(screen), screen, roomForTeam(screen)));
  },

  function panelsFitRoundVillage(screen, { byDay, otherTeam, compared }) {
    const lodges = villageOn(screen, [byDay, otherTeam]);
    return [byDay, otherTeam, compared].flatMap((seenOn) => faultsOf(seenOn(screen), screen, lodges));
  },

  function textNeverShrinks(screen, { closeUp }) {
    const usual = closeUp({ ...screen, font: usualFont });
    return closeUp(screen).fonts.some((size, k) => size < usual.fonts[k]) ? [`text is smaller than at ${usualFont}`] : [];
  },

  function viewStaysStill(screen, { byDay, compared }) {
    return compared(screen).headroom.height !== byDay(screen).headroom.height ? ["the view moves at the end"] : [];
  },
];

// `windows` has widths and heights. Each is tried with the usual font, and with each of `largerFonts`.
export function checkPanels(windows, { largerFonts, hasTouch }) {
  return withChromium(async (openTab) => {
    const tab = await openTab();
    await tab.send("Emulation.setTouchEmulationEnabled", { enabled: hasTouch });
    const screens = screensOf([[trueToScale.width, trueToScale.height], ...windows], [usualFont, ...largerFonts]);
    const scenes = await sweepScenes(tab, screens);
    const faults = new Set(
      screens.flatMap((screen) =>
        checks.flatMap((check) => check(screen, scenes).map((fault) => `${nameOf(screen)}, ${check.name}: ${fault}`)),
      ),
    );

    assert.ok(faults.size === 0, `${faults.size} faults:\n${[...faults].join("\n")}`);
  });
}
