# Reviews

## 2027-01-08, of a5ebc87

This looked where the review below didn't, at the same code. One new bug was found. The one below is still open.

### Bug: a pinch bends the wind, if one finger lands on the buttons

**Input.** On a touch screen (Chromium 156's phone emulation here), with the site that `stet build` makes:

1. Open `/?seed=42&kitchen=salmon&out=3` at 390 by 780.
2. At once put a finger on the picture at (200, 420), and a thumb on the kitchens' row at (190, 705), in either order. Move neither until both are down.
3. Spread them to (240, 200) and (170, 725), and lift both. Touch the picture no more, and let the story end.

**The right answer.** The wind is left alone, and the heading ends with "Everyone is home in 1:27. They found their own way." README.md says that a pinch zooms, and "Once a gesture has had a second finger or Shift, it doesn't bend the wind until every finger is up." The same pinch with the thumb at (190, 640), just above the buttons, does zoom and does end that way.

**What it did.** Nothing zoomed, and the upper finger bent the wind. The story ended with "Everyone is home in 1:10. 17 s sooner than left alone (1:27)", so someone who only meant to look closer has changed the journeys, and is told that they helped. The same happened at 320 by 568, where the buttons take about the bottom fifth of the screen.

### For the owner to decide

- **With larger text, the panels don't fit.** Set the browser's font size to 20 pixels, open `/?seed=42` at 320 by 568, and press F. The heading and the card are cut off at the right, and the eighth kitchen's button is off the screen, with no way to scroll to it. At 24 pixels, all five commands are off the bottom at 568 by 320 and at 701 by 900. README.md says that the panels fit from 320 by 568 up, and doesn't speak of the text's size.
- **A pinch that's all on the buttons can magnify the page, with no way back.** At 390 by 780, spread two fingers from (170, 690) and (220, 740) to (110, 530) and (280, 760). The browser magnified the page five times, which left no button in sight, and pinching in didn't undo it. Opening another address did. A smaller spread could be undone. Try it on a real phone, which may magnify another part of the page.
- **A mouse whose release is lost goes on bending the wind.** After a press on the picture with no release, moves with no button down bent it, and the ending had a comparison. Those events were made up. A browser's menu that opens during a press may swallow the release, but there was no real menu here to try.

### What was tried, and held

- 168 stories of one kitchen, with the wind worked for five minutes in six ways: at random round the village, round and round at the door, against the door in bursts, along the line from the door to the nearest leader, and at that leader's nose, near home or anywhere. They were checked at every tick by test/watch.stet. Every team got home and indoors within 12 minutes, with no fault in a team or a thread.
- Each of the eight kitchens' headings, with a card, in nine windows. Every panel fitted, none covered another, and the room kept for the heading didn't change.
- Sockeye followed to its door while hurrying, in three phones' windows. No panel came over the team in any frame.
- A page left running for 41,000 frames, mostly hurried and at night, with its draws skipped. It had no error, its memory didn't grow, and F still chose a team.
- Two fingers on the same spot, huge turns of the wheel, windows from 1 by 1 to 5,000 by 300, and a screen with four pixels to the point. The view came through each.
- A capital F, the number pad's + and -, `=` with Shift, Tab and Enter on a button, and a browser that prefers dark colors.

It was all on a software GPU, in Chromium alone, and no touch was a real one.

## 2027-01-08, of b1a6d7a

One bug was found.

### Bug: Back and Forward don't start the other story afresh, if its address was typed

**Input.** In one tab of an ordinary Chromium (156 here), with `stet run` or the site that `stet build` makes:

1. Open `/?seed=42&kitchen=salmon`, press F, and wait until the heading says "35 of 36". Sockeye's card has "Out 0:41".
2. Open `/?seed=42&kitchen=wet-wool` as a new address, as typing it does. Press F, and wait 8 seconds.
3. Go back. Then go forward.

**The right answer.** Back gives the salmon story from its opening, with "36 of 36 salmon teams still out" and no card, and Forward does the same for wet wool. TICKET.md says "Going back or forward between two addresses that differ only in the kitchen starts the other story afresh", and README.md says that of another seed or kitchen. The page has no control that chooses a kitchen, so a new address is how a person gets from one to another.

**What it did.** Each story carried on from where it was left. Three seconds after Back, the heading said "35 of 36 salmon teams still out", and Sockeye was still followed, with "Out 0:44". After Forward, Gansey was still followed, with "Out 0:11". The same happens between `/?seed=7` and `/?seed=42`. A story that had ended came back ended, with "Everyone is home in 1:27" and its bent wind still on record.

Going back after N does start afresh. To see the bug, use the browser itself, with its back/forward cache on, as it is by default. It was driven here by its DevTools protocol, and not by a page test.

### For the owner to decide

- **On a phone that's on its side, the heading hides part of the village.** Play `/?seed=42&kitchen=salmon&out=3` at 568 by 320, and choose Eddy at night. The salmon lodge and all of Eddy's thread are under the heading, so choosing seems to light nothing. At 1280 by 640 the lodges are clear, but about half of that thread is covered. The ticket asked only about upright windows.
- **A storm that's left alone can outlast a thread.** Of 500 seeds, five took over ten minutes. The longest was `/?seed=57`, at 15:39, where Kettle is the only team out for more than eight minutes. A thread keeps ten minutes, as README.md says, so the first third of that journey isn't drawn.

### What was tried, and held

- 500 whole storms that the scripts don't play, and 96 short stories of one kitchen, left alone and checked at every tick by test/watch.stet. Every team got home and indoors. None stuck, jumped, left the map or crossed a rock or a wall, and every thread reached its door.
- 30 storms with the wind bent as by an arrow that's held for four minutes, over a followed team or the village, with the same checks.
- Seed 123 played to its end in Chromium. All 288 cards, read by the kitchens' buttons, matched a native build's times, places and finds.
- The ribbon's pointer in six storms. In 2 of 2,888 samples it led to no part of the ribbon that was about as near as the nearest thick one, and never twice running.
- Addresses with the largest seed and one more, a negative or huge `out`, a repeated kitchen and broken escapes.
- A click that slips by two pixels, a right-button drag, a Shift-drag that's let go over the buttons, and a pinch that leaves one finger down. None bent the wind. Keys still work once the focused button is disabled.
- N during a comparison, leaving the page during one and coming back, and 16 storms in a row, in which memory didn't grow.

It was all on a software GPU, and in no browser but Chromium.
