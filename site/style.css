@import "stet/look";
@palette { color: #4a5a70 }

:root { --font-heading: "Iowan Old Style", Palatino, Georgia, serif; }

/* THE LAYOUTS. Every window has exactly one of the eight below, and each gives two sizes.

   --rems-across and --rems-down are the smallest window that the layout is sure to fit in. The
   panels are sized in rems, so a rem grows with the browser's font size only until the window is
   that small. It can always be 16 pixels.

   --headroom-width and --headroom-height are the top left corner that the village is shown clear
   of. They're enough for all that the heading will ever say, so the view stays still as it changes.

   Each "reaches" is how far the heading went from that corner, at its largest: on a touch screen,
   and with a comparison showing. If you reword or restyle the heading, run src/layout.tests, which
   tells how far it now reaches wherever it has outgrown its headroom. If you change the size of any
   panel, run the other checks that are listed there too. */

/* Wide. The heading reaches 22.4 by 9.9. With the card and their margins, that's 45 across. 36
   down is just over 570 pixels, which is the least at which a followed team is below them both. */
@media (orientation: landscape) and (height > 480px) and (width > 720px) {
  html { --rems-across: 45; --rems-down: 36; --headroom-width: 23rem; --headroom-height: 10.5rem; }
}

/* Barely wide. The card squeezes the heading, so a hint wraps, and it reaches 11.1 down. */
@media (orientation: landscape) and (height > 480px) and (700px < width <= 720px) {
  html { --rems-across: 45; --rems-down: 36; --headroom-width: 23rem; --headroom-height: 11.5rem; }
}

/* Small and wide. The compact heading reaches 18.8 by 6.8. Compact panels are made for the smallest
   phone, whose 568 by 320 pixels are 35.5 by 20 rems. */
@media (orientation: landscape) and (height > 480px) and (width <= 700px) {
  html { --rems-across: 35.5; --rems-down: 20; --headroom-width: 19rem; --headroom-height: 8rem; }
}

/* A phone on its side. The compact heading doesn't tell of the keys, and reaches 17.3 by 5.9. */
@media (orientation: landscape) and (height <= 480px) and (width < 1151px) {
  html { --rems-across: 35.5; --rems-down: 20; --headroom-width: 19rem; --headroom-height: 6.5rem; }
}

/* Long and low. The heading is a phone's, but the kitchens' buttons count their pots. They have to
   stay in one row with the commands, which is 50 across at the opening, and longer with more pots. */
@media (orientation: landscape) and (height <= 480px) and (width >= 1151px) {
  html { --rems-across: 60; --rems-down: 20; --headroom-width: 19rem; --headroom-height: 6.5rem; }
}

/* Upright. The headroom is the whole top row, so it has no width. The heading reaches 11.1 down and
   a card 10.5, and the rest is spare for their lines to wrap. Larger text sends the card to the
   bottom. At 36 across, 46 down leaves room for it and the footer below a followed team, and 42
   doesn't. */
@media (orientation: portrait) and (width > 700px) {
  html { --rems-across: 36; --rems-down: 46; --headroom-height: 13.5rem; }
}

/* Small and upright. The compact heading has the top row to itself, and reaches 6.8 down. */
@media (orientation: portrait) and (480px < width <= 700px) {
  html { --rems-across: 20; --rems-down: 35.5; --headroom-height: 7.25rem; }
}

/* An upright phone. The compact heading doesn't tell of the keys, and reaches 5.9 down. */
@media (orientation: portrait) and (width <= 480px) {
  html { --rems-across: 20; --rems-down: 35.5; --headroom-height: 6.25rem; }
}

html { font-size: min(1rem, max(16px, min(100vw / var(--rems-across), 100dvh / var(--rems-down)))); }

/* This is empty, and is there for the page to measure. */
.headroom { grid-area: heading; align-self: stretch; min-height: var(--headroom-height); pointer-events: none; }
@media (orientation: landscape) {
  .headroom { position: fixed; top: 0; left: 0; width: var(--headroom-width); height: var(--headroom-height); }
}

/* THE PAGE, as it is in a wide window. */

html, body { height: 100%; overflow: hidden; background: #eef1f5; }

/* Fingers zoom the valley wherever they land, so the browser mustn't take them to zoom the page. */
* { touch-action: none; }

canvas { position: fixed; inset: 0; width: 100%; height: 100%; cursor: grab; }
canvas:active { cursor: grabbing; }

main { --ink: #2b3442; --faint-ink: #586475; --paper: rgb(255 255 255 / 0.88); color: var(--ink); user-select: none; }
main.dark { --ink: #f4f7ff; --faint-ink: #dbe3f7; --paper: rgb(9 15 38 / 0.8); }
h1, h2, p { margin: 0; }
h1 { font: italic 400 1.9rem/1.2 var(--font-heading); }
h2 { font: 400 1.5rem/1.2 var(--font-heading); }

/* The panels share a grid, so none covers another. Its middle is left for a followed team. */
main { position: fixed; inset: 0; display: grid; grid-template: "heading card" auto ". ." 1fr "footer footer" auto / 1fr auto; align-items: start; }
header, aside, footer { position: relative; pointer-events: none; }

header { grid-area: heading; justify-self: start; margin: 1.1rem 0.5rem 0 1.1rem; padding: 0.6rem 1rem; }
.count, .figures { font-variant-numeric: tabular-nums; }
.verdict { font-weight: 600; }
.hint, .habit, .kitchens small { color: var(--faint-ink); }
.hint { font-size: 0.85rem; }
.keys > span { display: block; }
.keys kbd { color: inherit; }
.habit { margin-bottom: 0.5rem; font-style: italic; }
.figures { display: flex; flex-wrap: wrap; gap: 0 0.7rem; margin: 0; padding: 0; list-style: none; font-size: 0.85rem; }
.figures li { margin: 0; white-space: nowrap; }
.dot { display: inline-block; width: 0.7rem; height: 0.7rem; margin-right: 0.4rem; }
.no-gpu { position: fixed; inset: 45% 1rem auto; text-align: center; }

header, aside, .kitchens, .tools { border-radius: 0.7rem; background: var(--paper); }
aside { grid-area: card; margin: 1.1rem 1.1rem 0 0; width: 20.5rem; padding: 0.8rem 1rem; }

footer { grid-area: footer; margin: 0 0.8rem 0.7rem; display: flex; gap: 0.5rem; align-items: end; justify-content: space-between; }
footer > * { pointer-events: auto; }
.kitchens { display: flex; flex-wrap: wrap; margin: 0; padding: 0.15rem; list-style: none; }
.kitchens li { margin: 0; }
.kitchens button { display: block; padding: 0.25rem 0.6rem; border-radius: 0.55rem; font-size: 0.82rem; line-height: 1.25; color: inherit; white-space: nowrap; opacity: 1; }
.kitchens.over button:disabled { opacity: 0.45; }
.kitchens small { display: block; margin-left: 1.1rem; font-size: 0.72rem; font-variant-numeric: tabular-nums; }
.tools { display: flex; padding: 0.3rem; }
.tools button { color: inherit; }
footer button:enabled:hover, .tools [aria-pressed="true"] { background: rgb(120 140 170 / 0.25); }

.mark, .pointers { position: fixed; inset: 0; width: 100%; height: 100%; pointer-events: none; }
.mark circle { fill: none; stroke: currentColor; stroke-width: 3; stroke-linecap: round; stroke-dasharray: 4 6; stroke-dashoffset: -3; }
.mark .edge { stroke: white; stroke-width: 6; }
.to-door > path { fill: #2b3442; stroke: currentColor; stroke-width: 2; stroke-linejoin: round; }
.to-door svg { color: white; }
.to-ribbon { fill: currentColor; stroke: #2b3442; stroke-linejoin: round; filter: drop-shadow(0 0 2px white); }

/* It fades in, so that it doesn't blink when the scent is lost for only a moment. */
.to-ribbon { transition: opacity 0.3s ease-in; }
@starting-style { .to-ribbon { opacity: 0; } }

/* WHAT CHANGES in a smaller window. */

/* The kitchens' buttons have no room to count their pots. */
@media (max-width: 1150px) {
  .kitchens button { padding-inline: 0.35rem; font-size: 0.75rem; }
  .kitchens .pots { display: none; }
}

/* The panels are compact, in every layout but the wide, the barely wide and the upright. */
@media (max-width: 700px), (max-height: 480px) {
  header { margin: 0.5rem 0.3rem 0 0.5rem; padding: 0.4rem 0.6rem; }
  header, aside { font-size: 0.8rem; line-height: 1.3; }
  .hint, .figures { font-size: 0.75rem; }
  h1, h2 { font-size: 1.25rem; }
  aside { margin: 0.5rem 0.5rem 0 0; width: 16.5rem; padding: 0.4rem 0.6rem; }
  .habit { margin-bottom: 0; }
  footer { margin: 0 0.5rem 0.5rem; flex-wrap: wrap; justify-content: center; gap: 0.3rem; }
  .kitchens button { padding: 0.25rem 0.2rem; text-align: center; }
  .kitchens .smell { position: absolute; width: 1px; overflow: hidden; clip-path: inset(50%); }
  .kitchens .dot, .kitchens small { margin: 0; font-size: 0.65rem; }
}

/* The card has no room beside the heading, and goes to the bottom. 43.75em is 700 pixels at the
   usual font size, and more at a larger one. */
@media (max-width: 700px) and (orientation: portrait), (max-width: 43.75em) and (orientation: portrait) {
  main { grid-template: "heading" auto "." 1fr "card" auto "footer" auto / 1fr; }
  aside { margin: 0 auto 0.3rem; }
}

@media (max-width: 700px) and (orientation: portrait) {
  aside { width: 19rem; }
}

/* In a low window, a followed team has a lane between the heading and the card. The heading is
   taller for it, so it spreads out again when the whole valley is shown. */
@media (max-height: 570px) and (orientation: landscape) {
  .close-up header, aside { max-width: 33vw; }
}

/* A phone has neither the keys nor the room to tell of them. */
@media (max-width: 480px), (max-height: 480px) {
  .keys { display: none; }
}
