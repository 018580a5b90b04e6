# Reviews

## 2027-01-08, of b1a6d7a

One bug was found.

### Bug: Back and Forward don't start the other story afresh, if its address was typed

**Input.** In one tab of an ordinary Chromium (156 here), with `stet run` or the site that `stet build` makes:

1. Open `/?seed=42&kitchen=salmon`, press F, and wait until the heading says "35 of 36". Sockeye's card has "Out 0:41".
2. Open `/?seed=42&kitchen=wet-wool` as a new address, as typing it does. Press F, and wait 8 seconds.
3. Go back. Then go forward.

**The right answer.** Back gives the salmon story from its opening, with "36 of 36 salmon teams still out" and no card, and Forward does the same for wet wool. TICKET.md says "Going back or forward between two addresses that differ only in the kitchen starts the other story afresh", and README.md says that of another seed or kitchen. The page has no control that chooses a kitchen, so a new address is how a person gets from one to another.

**What it did.** Each story carried on from where it was left. Three seconds after Back, the heading said "35 of 36 salmon teams still out", and Sockeye was still followed, with "Out 0:44". After Forward, Gansey was still followed, with "Out 0:11". The same happens between `/?seed=7` and `/?seed=42`. A story that had ended came back ended, with "Everyone is home in 1:27" and its bent wind still on record.

Going back after N does start afresh. To see the bug, use the browser itself, with its back/forward cache on, as it is by default. It was driven here by its DevTools protocol, and not by a page test.

### For the owner to decide

- **On a phone that's on its side, the heading hides part of the village.** Play `/?seed=42&kitchen=salmon&out=3` at 568 by 320, and choose Eddy at night. The salmon lodge and all of Eddy's thread are under the heading, so choosing seems to light nothing. At 1280 by 640 the lodges are clear, but about half of that thread is covered. The ticket asked only about upright windows.
- **A storm that's left alone can outlast a thread.** Of 500 seeds, five took over ten minutes. The longest was `/?seed=57`, at 15:39, where Kettle is the only team out for more than eight minutes. A thread keeps ten minutes, as README.md says, so the first third of that journey isn't drawn.

### What was tried, and held

- 500 whole storms that the scripts don't play, and 96 short stories of one kitchen, left alone and checked at every tick by test/watch.stet. Every team got home and indoors. None stuck, jumped, left the map or crossed a rock or a wall, and every thread reached its door.
- 30 storms with the wind bent as by an arrow that's held for four minutes, over a followed team or the village, with the same checks.
- Seed 123 played to its end in Chromium. All 288 cards, read by the kitchens' buttons, matched a native build's times, places and finds.
- The ribbon's pointer in six storms. In 2 of 2,888 samples it led to no part of the ribbon that was about as near as the nearest thick one, and never twice running.
- Addresses with the largest seed and one more, a negative or huge `out`, a repeated kitchen and broken escapes.
- A click that slips by two pixels, a right-button drag, a Shift-drag that's let go over the buttons, and a pinch that leaves one finger down. None bent the wind. Keys still work once the focused button is disabled.
- N during a comparison, leaving the page during one and coming back, and 16 storms in a row, in which memory didn't grow.

It was all on a software GPU, and in no browser but Chromium.
