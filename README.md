# The Smell of Home

288 sled teams are out in a blizzard, in which the only colors are the smells of eight kitchens. A lost team is gray, and zigzags across the wind. When its leader catches one speck of home, the color runs back along the harness and the sled swings upwind. Each homecoming puts another pot on that stove, which thickens its ribbon. When the last door has opened, usually after five to ten minutes, the snow clears and shows what they were crossing.

    stet run    # serves it at http://127.0.0.1:8080, for a browser that has WebGPU

- **Drag** to bend the wind, and carry a smell to a straggler. The last sixteen are circled in the color that they need.
- **Tap a team** to meet its leader and follow it to its door. A kitchen's button follows its farthest team, and F the farthest of all. Escape lets go.
- **Scroll or pinch** to zoom. Two fingers, or a drag with Shift held, move the view, unless it's following a team. Two fingers are a pinch wherever on the page they land, so they press no button and never magnify the page. The wheel and a trackpad work over the buttons too. A finger that moves on the picture before a second one lands is a drag until then.
- **Hold an arrow key** to bend the wind toward that side of the screen, at the middle of the view, as a steady drag there would. Two arrows give the diagonal, and opposite ones cancel. It stops when the key is let go, when the page loses the focus or opens the browser's menu, or when Ctrl, Alt or Cmd is pressed.
- **With Shift,** the arrows move the view, unless it's following a team. An arrow that has had Shift doesn't bend the wind until it's pressed afresh. Nor does any arrow bend it during a pinch.
- `+` (or `=`) and `-` zoom about the middle of the view, and T follows the team that's out and nearest to it. With Ctrl, Alt or Cmd, these keys and the arrows are left to the browser.
- P pauses, H hurries, and N starts another storm. Each has a button too.
- `/?seed=7` chooses the country and its storm. `/?out=5` leaves only the five nearest teams out, for a short story.
- `/?seed=42&kitchen=salmon` sends out only that household's 36 teams, so that every lost team needs the same ribbon. The names are `woodsmoke`, `wet-wool`, `spruce-tea`, `salmon`, `bilberry-jam`, `hot-bannock`, `cranberries` and `seaweed-soup`, and anything else is ignored. With `out` as well, that many of its teams go out, the nearest first. The heading names the household and counts its teams alone. N starts a whole storm again.
- Back or Forward, from any other address, starts a story from its opening, with no card and a clean record. So does typing a new `#fragment`. Pause and Hurry may stay as they were. A tab that was only hidden carries on.

The village is at the left of a wide window, and at the top of one that's taller than it's wide. The whole valley is moved and shrunk just enough that no panel covers a lodge, though a thread may still pass under a panel on its way. Room is kept for the night's heading and card from the start, so the view stays still when they come. In a low window, the heading narrows while a team is followed from close up.

The panels fit any window from 320 by 568 up, either way round, with the browser's font size at 16 to 24 pixels. The text grows with that setting as far as the window has room, and is never smaller than it is at 16. So it doesn't grow at all at 320 by 568, grows as if the setting were at most 19.5 at 390 by 780 and 20 at 1280 by 720, and follows it all the way at 1920 by 1080.

## Journeys

Times are the storm's own, from the story's opening, with the seconds rounded down.

**A followed team** has four arcs round it, in its household's color. While it's out, a pin with a house on it points to its door. While it's lost, an arrow of specks points to the nearest thick part of its ribbon. That one keeps to the part that it has unless another is clearly nearer, and turns smoothly. Both lie over the panels, and stay in the window.

**Its card** has its time out, the paces from its leader's nose to its door, and its finds, each of which is going from lost to on the scent. Once it's let in, its time and finds stop, and its place replaces the distance. Teams let in on the same tick share a place, and the next is skipped. Only teams that went out count. The figures cover the whole journey, though a thread has only the last ten minutes.

**Once everyone is home,** the heading has the last team's time, and a team is chosen and not followed. Its card shows, and its thread is bright: thick and colored where it had the scent, and thin and white where it was lost. The others dim. Every thread runs on to its own door, and that last stretch counts like the rest. Choosing doesn't move the view, and a team that was being followed stays chosen.

- A tap chooses the nearest thread within 30 pixels. One that's farther off does as Escape does, if a team is chosen: it lets go and shows the whole valley.
- T chooses the thread nearest the middle of the view, and F the last team home.
- A kitchen's button chooses its last team home, then the one before, and so round again, through any that tied. It's disabled only if none of its teams went out.

**Did you help?** If the wind was bent before the last door opened, the heading and a chosen team's card compare their times, as shown, with those of the same address left alone. That story is played on another core once everyone is home, paused or not, and the page says so meanwhile. Otherwise the heading says that they found their own way, or that nobody went out. A drag that's too far off the map to reach the wind doesn't count. Another storm starts with a clean record.

## Its rules

**Proved.** The storm moves in ticks, 20 to a second, and these rules hold of every tick, frame or command that finishes. Each says where its proof stops. No proof covers what the page draws or writes, so the picture, the heading and the cards are only tested.

- **Smelling.** A leader that's out and on the map gets a whiff exactly when a speck of its own household's smell passes within 1.7 paces of its nose. During a tick, the nose is taken as standing still and the speck as flying straight. Every team begins lost, and is on the scent exactly when its leader has had a whiff lately, for as long as that dog remembers one. Only tested: the formula for a speck's closest pass, that its path begins where the last one ended or else at the door, and how specks are stored.
- **Steering.** A leader is told the age of a speck that it has caught and which side it passed, the wind at its nose and the slope of the ground, and nothing else. It can't tell where it is: given the same senses, it picks the same direction and speed anywhere. A rock or a wall may stop it, but can't carry it anywhere or change its mind. Only tested: which direction it picks, that it then runs that way with nothing else drawing it home, and working out a speck's side, the wind and the slope.
- **Casting.** A cast is one run across the wind. A whiff starts the search again with a short one. A lost leader decides to turn at the end of each cast, or when its way is barred, and each cast is longer than the last, up to a limit. Only tested: when its way counts as barred, and that the team really turns.
- **Doors.** A team is let in exactly when it's on the scent with its leader's nose within 18 paces of its own door, and it isn't put out again. Where the doors stand is only tested.
- **One kitchen.** In one household's story, no team of another is ever out. Only tested: that the address gives that household's story, and that its own nearest teams do go out.
- **Rocks and walls.** No team sets out on a rock. Whatever the wind, no tick takes a dog's middle or either end of a sled onto one. Nor does it take them in or out of a lodge, except by their own doorway once they've been let in. This holds because every move is checked, and a team that would break the rule stands still. Only tested: that teams swing clear and are never stopped by that check, and a rock's outline.
- **Pots.** A kitchen has one pot, and one more for each of its teams that's home, counting any that never went out. It gives off 137 specks a second, and 7 more for each of those teams. Where they start, where they blow and how long they last are only tested.
- **The snow** doesn't begin to clear until everyone is home. That it then does is only tested.
- **Watching.** The frame rate, pausing and hurrying decide only how many ticks pass, and never what happens in them. Following, zooming and resizing leave the valley exactly as it was, and bending the wind changes nothing but the wind. Only tested: that the right number of ticks pass, and telling what a gesture or a key asks for.
- **Records.** A team's time and finds begin at zero. Its time counts every tick that it's out, and its finds every change from lost to on the scent while it's out. Nothing else changes them, and keeping them changes nothing in the valley. A team is placed ahead of another exactly when it took fewer ticks, and the storm's time is the longest of theirs. Only tested: that every team that went out has a record and its card gets that one, that a place is skipped after a tie, and the paces.
- **Left alone.** The times that yours are compared with are exactly those that the same seed, kitchen and number out give if nobody touches the wind. A bend before the last door opens is always noted, and a later one doesn't count. Only tested: that a story isn't taken as bent when it wasn't, that the page asks about its own address and drops the answer for another storm, and the subtraction.
- **Choosing** a team once everyone is home doesn't send the view anywhere. Which team is chosen, and that the view doesn't go after it in later frames, are only tested.
- **Threads.** A team's thread ends at its own door once it's let in, and isn't changed afterward. A thread can't grow without limit. Only tested: that the limit is ten minutes, that a thread follows the way that its sled went, its last stretch, and tapping it.

The rules of smelling, steering, doors, rocks, pots and threads are proved of the parts of a tick: `Household.cook`, `Household.drive_teams` and `Household.mark_trails`. The compiler checks that once a story has begun, nothing else on the page calls the functions that make, move or let in a team, and that every tick is recorded. That a tick cooks once and drives the teams once, and has no other way to move a team or a speck, is only tested.

**Checked as it runs:** the indexes and sums that the compiler couldn't prove safe. It isn't proved that the page never panics.

**Only tested:**

- Left alone, every team gets home, even after the wind has been dragged about for two minutes. The scripts in test/ play five untouched storms and five dragged ones until everyone is indoors, and slow/many_storms.stet plays 17 and 16 more, outside the gate. Nothing rescues a lost team, so this isn't promised of every seed.
- Teams swing round rocks and walls smoothly, however the wind is bent. No dog or sled moves 2.5 paces in a tick, no harness stretches, no team sticks, and no leader leaves the map. A harness may go slack for a moment. That's checked on every tick of those storms, and with teams that are driven at rocks and lodges in generated countries, where leaders also charge at the map's sides.
- A team that's let in goes round to its doorway. The door stands open until the sled is through, and for at least two and a half seconds. Its two leaves aren't solid, so a team that comes along the wall passes under the tip of one.
- A thread's last stretch is laid as its team is let in, up the harness and round to the doorway, so it isn't an exact record of the sled's way in. In each of the scripts' storms, every thread ends at its own door and none goes through a wall.
- A team runs upwind on the scent, and across the wind off it, whichever way that blows. The open snow is level, so it gives no hint of home.
- Each ribbon leaves its own door, widens with its pots, and goes round the rocks.
- The same seed gives the same country and storm, speck for speck. That's compared at 10 to 144 frames a second, hurried, paused, and while following and zooming.
- A drag bends the wind under the pointer, in any view, and wears off. The wheel and a pinch zoom, and a drag with Shift moves the view. Once a gesture has had a second finger or Shift, it doesn't bend the wind until every finger is up. Pinches are tried from the picture, the heading, the card and the buttons, in either order. It's the browser that keeps two fingers from pressing a button, and only Chromium has been tried, with emulated touch.
- The keys do as is said above, in a wide window or a tall one, and an arrow is about as strong at 30 frames a second as at 144. Any other key that's held acts once. That the browser's menu stops an arrow isn't tested.
- Times, places, finds and comparisons match known figures for seeds 7 and 42, in whole storms and in one kitchen's, with uneven, hurried and paused frames, and for a team that's kept out for twelve minutes. A screen reader's live regions have none of the running figures.
- Each pointer shows when it should, leads the right way in a wide window or a tall one, and stays in the window. The ribbon's ignores strays and doesn't waver. In a real storm it's within 30 degrees of a plain search at least nine times in ten. Where a ribbon forks into two parts that are about as near, it may keep to the farther, or lie between them.
- Taps, keys and buttons choose as is said above, and the chosen thread is bright while the others dim.
- If the browser takes its GPU away, the storm waits and is then drawn again, even if the tab was hidden meanwhile.
- In windows from 320 by 568 up, either way round, the panels fit, and cover neither one another nor a followed team. They fit with a comparison showing too. They cover no lodge when the whole valley is shown, by day or by night. test/panels_fit.mjs tries that with a touch screen and larger fonts, and slow/every_window.mjs in many more windows, outside the gate. The room that's kept for the heading was measured with one machine's typefaces, and much wider ones could outgrow it.
- Going back or forward starts a story afresh, even if the browser kept the page in its back/forward cache, and a hidden tab carries on. The .mjs scripts in test/ try that in an ordinary Chromium.
- A short story leaves out the nearest teams, and just the last sixteen are circled.
- The picture has the smells, gaps, dogs, sleds, tracks, lodges, stragglers' rings and the night where they should be, and the page's counts and names are right. The northern lights, the loose flakes, the fading of other smells while a team is followed, the ring at a leader's nose, the colors of the mark and pointers, and the heading's backing have only been looked at.

It has only been run on a software GPU, so its frame rate on a real one hasn't been measured. There, a whole storm's comparison took a minute and a half, and the page went on drawing and answering. That, and that it tries again if its worker can't be fetched, were checked by hand.

## The code

It's all in site/src. valley.stet is everything that happens, as plain values that move in ticks, and is the place to start. footing.stet swings a team round rocks and in at its door, and solids.stet says which moves are allowed. logbook.stet records the journeys from outside the valley. world.stet adds the clock, the camera and a person's wishes, and hand.stet and arrows.stet turn gestures and held keys into wishes. needle.stet finds a ribbon's thick part, and compass.stet places the pointers. draw/picture.stet draws a world, with a module for each thing in it, and app.stet is the page. Teams pass through one another.

The page uses Stet's look, icons, tooltips, shortcuts and extra/gestures. It leaves extra/zoomable, which scales markup and takes a drag for panning, where here a drag bends the wind. It leaves toasts too, since 288 homecomings would bury the picture in them. The arrows don't go through shortcuts, which hears a press but not a release. The hint uses plain `<kbd>`s, since its KeyCaps would ask what kind of device this is.
