#!/usr/bin/env node
// A touch screen has the larger buttons and words. slow/every_window.mjs tries many more windows.
import { checkPanels } from "./panels.mjs";

const windows = [[568, 320], [700, 400], [700, 481], [700, 700], [701, 481], [701, 702], [900, 701], [1151, 860]];
await checkPanels(windows.flatMap(([long, short]) => [[long, short], [short, long]]), { largerFonts: [18, 24], hasTouch: true });
