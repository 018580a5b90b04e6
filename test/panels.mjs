// Measures the panels in many windows, with the browser's font at several sizes.

// A followed team keeps within this many paces of the window's middle.
const teamReach = 27;

// This runs in the page.
function measure() {
  const boxes = (selector) => [...document.querySelectorAll(selector)].map((found) => found.getBoundingClientRect().toJSON());
  const lettered = document.querySelectorAll("h1, h2, header p, aside p, .figures li, footer button, footer small");
  return {
    panels: boxes("header, aside, .kitchens, .tools"),
    buttons: boxes("footer button"),
    spills: [...document.querySelectorAll("header, aside")].some((panel) => panel.scrollWidth > panel.clientWidth),
    fonts: [...lettered].map((found) => parseFloat(getComputedStyle(found).fontSize)),
  };
}

function overlap(a, b) {
  return a.left < b.right && b.left < a.right && a.top < b.bottom && b.top < a.bottom;
}

export function roomForTeam({ width, height }) {
  const reach = teamReach * 7 * Math.min(Math.max(width, height) / 1600, Math.min(width, height) / 900);
  return { left: width / 2 - reach, top: height / 2 - reach, right: width / 2 + reach, bottom: height / 2 + reach };
}

export function faultsOf(seen, { width, height }, keptClear) {
  const isOutside = (box) => box.left < 0 || box.top < 0 || box.right > width || box.bottom > height;
  const checks = {
    "a panel or a button is missing": seen.panels.length !== 4 || seen.buttons.length !== 13,
    "something is cut off": seen.spills || [...seen.panels, ...seen.buttons].some(isOutside),
    "one panel covers another": seen.panels.some((a) => seen.panels.some((b) => a !== b && overlap(a, b))),
    "a panel covers the team or the village": seen.panels.some((panel) => overlap(panel, keptClear)),
  };

  return Object.keys(checks).filter((fault) => checks[fault]);
}

export async function sweep(tab, screens, hasFrames) {
  const seen = [];
  for (const { width, height, font } of screens) {
    await tab.setFontSize(font);
    await tab.resize(width, height);
    if (hasFrames) await tab.play(0.1);
    seen.push(await tab.run(measure));
  }

  return seen;
}
