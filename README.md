# The Smell of Home

This is a small world that you watch in a browser, and can lend a hand in. 288 sled teams are out in a blizzard, in which the only colors are the smells of eight kitchens. A lost team is gray, and zigzags across the wind. When its leader catches one speck of home, the color runs back along the harness and the sled swings upwind. Each homecoming puts another pot on that stove, which thickens its ribbon of smell.

You can follow a team to its door, or bend the wind to carry a smell to a straggler. When the last door has opened, usually after five to ten minutes, the snow clears. It shows what they were crossing, and each team's **thread**, which is the way that its sled went.

## Running it

You need Stet, node 22.15 or later, and a browser that has WebGPU.

    stet run

Then try a short story:

1. Open <http://127.0.0.1:8080/?seed=42&kitchen=salmon&out=3>. The heading says "3 of 36 salmon teams still out".
2. Press H to hurry, and leave the wind alone. It ends with "Everyone is home in 1:27" and "They found their own way."
3. Press F to choose the last team home. That's Eddy, whose card says "Home in 1:27", "3rd of 3" and "6 finds".

A **card** introduces a team's leader. It gives the team's time out, the paces from the leader's nose to its door, and its **finds**, each of which is going from lost to on the scent. Once the team is let in, its place replaces the distance.

### Controls

While any team is out, the one that you select is **followed**, so the view goes with it. Once everyone is home, it's **chosen**, so its thread is bright while the others dim.

| Control | While any team is out | Once everyone is home |
|-|-|-|
| A tap | follows the team that's there | chooses the nearest thread within 30 pixels |
| T | follows the team that's out and nearest the middle of the view | chooses the thread nearest the middle |
| F | follows the team that's farthest from its door | chooses the last team home |
| A kitchen's button | follows that kitchen's farthest team | chooses its last team home, then the one before, and so round again |

- **To bend the wind,** drag with one finger or the left button. Or hold an arrow key, which acts as a steady drag at the middle of the view.
- **To zoom,** scroll or pinch. `+` (or `=`) and `-` zoom about the middle of the view.
- **To move the view,** use two fingers, or hold Shift with a drag or an arrow. It won't move while it's following a team.
- **To let go of a team** and see the whole valley, press Escape, or tap where there's no team or thread.
- P pauses, H hurries, and N starts another whole storm. These have buttons too, as F and Escape do.

### Addresses

- `/?seed=7` chooses the country and its storm. A seed runs from 0 to 4294967295, and is 1 if none is given.
- `/?out=5` leaves only the five nearest teams out.
- `/?kitchen=salmon` sends out only that household's 36 teams, and the heading names it and counts them alone. The names are `woodsmoke`, `wet-wool`, `spruce-tea`, `salmon`, `bilberry-jam`, `hot-bannock`, `cranberries` and `seaweed-soup`.

With both `kitchen` and `out`, that household's nearest teams go out. Any other name, or a number that's out of range, is ignored.

## What's proved, and what's only tested

The storm moves in ticks, 20 to a second. Each rule below is proved of every tick, frame or command that finishes, apart from what it leaves to tests.

- **Smelling.** A leader that's out and on the map gets a whiff exactly when a speck of its own smell passes within 1.7 paces of its nose. Within a tick, the nose is taken as still and the speck as flying straight. A team begins lost, and is on the scent exactly while its leader remembers a whiff. Only tests check the formula for a speck's closest pass, that its path has no gaps from the door on, and that specks are stored correctly.
- **Steering.** A leader is told the age and side of a speck that it has caught, the wind at its nose and the slope of the ground, and nothing else. Given the same senses, it picks the same direction and speed anywhere. A rock or a wall may stop it, but can't carry it or change its mind. Only tests check that those senses are worked out correctly, that a team runs upwind on the scent and across the wind off it, and that nothing else draws it home, since the open snow is level.
- **Casting.** A cast is one run across the wind, and a whiff starts the search again with a short one. A lost leader decides to turn at the end of each cast, or when its way is barred, and each cast is longer than the last, up to a limit. Only tests check when its way counts as barred, and that the team really turns.
- **Doors.** A team is let in exactly when it's on the scent with its leader's nose within 18 paces of its own door, and it's never put out again. Only tests check where the doors stand.
- **One kitchen.** In one household's story, no team of another is ever out. Only tests check that the address gives that story, and that its own nearest teams do go out.
- **Rocks and walls.** No team sets out on a rock, and no tick takes a dog's middle or either end of a sled onto one. Nor does it take them through a lodge's wall, except by their own doorway once they've been let in. This holds because every move is checked, and a team that would break the rule stands still. Only tests check a rock's outline, and that teams swing clear and never need to be stopped.
- **Pots.** A kitchen has one pot, and one more for each of its teams that's home, counting any that never went out. It gives off 137 specks a second, and 7 more for each of those teams. Only tests check that a ribbon leaves its own door, widens with its pots, goes round the rocks and fades in the end.
- **The snow** doesn't begin to clear until everyone is home. Only tests check that it then does.
- **Watching.** The frame rate, pausing and hurrying decide only how many ticks pass, and never what happens in them. Following, zooming and resizing leave the valley as it was, and bending the wind changes nothing but the wind. Only tests check that the right number of ticks pass, and that a gesture or a key asks for the right thing.
- **Records.** A team's time and finds begin at zero, and count every tick and every find while it's out. Nothing else changes them, and keeping them changes nothing in the valley. A team is placed ahead of another exactly when it took fewer ticks, and the storm's time is the longest of theirs. Only tests check that every team that went out has a record, and that its card shows that one.
- **Left alone.** The times that yours are compared with are exactly those of the same seed, kitchen and number out, with the wind untouched. A bend before the last door opens is always noted, and a later one doesn't count. Only tests check that an untouched story isn't taken as bent, that the page asks about its own address and drops another storm's answer, and that it works out the difference correctly.
- **Choosing** a team once everyone is home doesn't send the view anywhere. Only tests check which team is chosen, and that the view doesn't go after it in later frames.
- **Threads.** A thread ends at its own door once its team is let in, and isn't changed afterward. It can't grow without limit. Only tests check that it follows its sled, and never goes through a wall.

The proofs of smelling, steering, doors, rocks, pots and threads are of the three parts of a tick: `Household.cook`, `Household.drive_teams` and `Household.extend_threads`. The compiler checks that once a story has begun, nothing else on the page calls the functions that make, move or let in a team, and that every tick is recorded. Only tests check that a tick cooks and drives once each, and moves nothing in any other way.

These rules have tests, and no proof:

- **Everyone gets home** if they're left alone, even after the wind has been dragged about for two minutes. The gate plays ten whole storms.
- **Teams move smoothly,** however the wind is bent. No dog or sled moves 2.5 paces in a tick, no team sticks, and no leader leaves the map. A harness may go slack for a moment, but never stretches.
- **The same seed gives the same country and storm,** speck for speck.

Every other rule in this file is only tested too, since no proof covers what the page draws or writes. A few things have only been looked at: the northern lights, the loose flakes, how the faded smells are drawn, the ring at a leader's nose, the colors of the mark and pointers, and the heading's backing. Indexes and sums that the compiler couldn't prove safe are checked as it runs, so it isn't proved that the page never panics.

## The finer rules

**Times and places.** A time is the storm's own, from the story's opening, with the seconds rounded down, and the heading ends with the last team's. Only teams that went out are placed. Those let in on the same tick share a place, and the next is skipped. A screen reader isn't told the running figures as they change.

**Did you help?** If the wind was bent, the heading and a chosen team's card compare their times, as shown, with those of the story left alone. That story is played on another core once everyone is home, paused or not, and the page says so meanwhile. If the wind wasn't bent, the heading says that they found their own way, or that nobody went out. A bend wears off, and a drag that's too far off the map to reach the wind doesn't count as one.

**Finding a team.** The last sixteen teams are circled in the color that they need. While one is selected, the other smells fade. A followed team has a **mark** of four arcs in its color. While it's out, a pin with a house on it points to its door. While it's lost, an arrow of specks points to the nearest thick part of its ribbon, and ignores strays. That arrow turns smoothly, and keeps to its part unless another is clearly nearer. Both pointers lie over the panels, and stay in the window.

**Coming home.** A team that's let in goes round to its doorway. The door stands open until the sled is through, and for at least two and a half seconds. A team that was being followed when the last door opened stays chosen. Its thread is thick and colored where it had the scent, and thin and white where it was lost. A kitchen's button then steps through any teams that tied, and is disabled only if none of its teams went out.

**Fingers.** Two fingers are a pinch wherever on the page they land, so they press no button and never magnify the page. The wheel and a trackpad work over the buttons too. A finger that moves on the picture is a drag until a second one lands. Once a gesture has had a second finger or Shift, it doesn't bend the wind until every finger is up. A drag that's let go over a button doesn't press it.

**Keys.** Two arrows give the diagonal, and opposite ones cancel. An arrow is about as strong at any frame rate. It stops when it's let go, when the page loses the focus or opens the browser's menu, and when Ctrl, Alt or Cmd is pressed. It doesn't bend the wind during a pinch, or after it has had Shift until it's pressed afresh. Any other key acts once, however long it's held. With Ctrl, Alt or Cmd, the keys are left to the browser.

**Starting again.** N, Back, Forward and typing a new `#fragment` each start a story from its opening, with no card and a clean record. N turns Pause off and leaves Hurry as it was, and the others may leave both. A tab that was only hidden carries on. If the browser takes its GPU away, the storm waits, and is drawn again when it's back.

**The window.** The village is at the left of a wide window, and at the top of a tall one. The panels fit any window from 320 by 568 up, either way round, and cover neither one another nor a followed team. The whole valley is moved and shrunk just enough that they cover no lodge, and it stays still when the night's heading and card come. In a low window, the heading narrows while a team is followed from close up.

**Larger text.** The panels fit with the browser's font at 16 to 24 pixels. The text grows with that setting as far as the window has room, and is never smaller than at 16. It doesn't grow at 320 by 568, stops at 19.5 at 390 by 780 and at 20 at 1280 by 720, and grows all the way at 1920 by 1080.

## Known limits

- Nothing rescues a lost team, so it isn't promised that everyone gets home with every seed.
- A thread keeps only its last ten minutes, though a card's figures cover the whole journey. Even an untouched storm can outlast that, as seed 57 does.
- A thread's last stretch is laid as its team is let in, up the harness and round to the doorway. It counts like the rest, but isn't an exact record of the sled's way in. A thread may also pass under a panel.
- Teams pass through one another, and under the tips of an open door's two leaves.
- The ribbon's pointer is within 30 degrees of a plain search at least nine times in ten. Where a ribbon forks, it may keep to the farther part, or lie between the two.
- If the page never hears a mouse's release, that mouse may go on bending the wind.
- The room for the heading was measured with one machine's typefaces, and much wider ones could outgrow it.
- It has only been tried in Chromium, with emulated touch, and it's the browser that keeps two fingers from pressing a button.
- It has only been run on a software GPU, so its frame rate on a real one isn't known. There, a whole storm's comparison took a minute and a half. It was only checked by hand that the page goes on answering meanwhile, and tries again if its worker can't be fetched.

## The code

It's all in site/src, and valley.stet is the place to start.

| Part | Modules |
|-|-|
| What happens, as plain values that move in ticks | `valley` has the `country`, the `wind` and eight of `household`. Each of those has a `kitchen`, a `plume` of specks, and for each `team` a `mind` and a `thread`. `footing` swings a team round whatever `solids` forbids. |
| The record | `logbook` lies outside the valley, and `report` puts it into words. |
| Watching | `world` grants each `wish` and plays each frame. It uses `ticker` for the time, `camera` for the view, `search` to select a team, `needle` and `compass` for the pointers, and `vividness` for the fading. |
| Input | `controls` gathers wishes from `hand`, `arrows` and `toolbar`, and `address` says which story to play. |
| The page | `app` runs it, with `frames` for the timing and `screen` for the GPU. `panels` and `pointers` are its markup, and draw/picture draws the world. site/style.css begins with a list of the layouts. |

The page uses Stet's look, icons, tooltips, shortcuts and extra/gestures. It leaves extra/zoomable, which takes a drag for panning, where here a drag bends the wind. It leaves toasts, since 288 homecomings would bury the picture. The arrows don't go through shortcuts, which hears a press but not a release, and the hint leaves its KeyCaps, which would ask what kind of device this is.

### Running the tests

The page's tests and the .mjs scripts need node and Chromium, which is found on the PATH or by CHROME_PATH. They draw on its software GPU. As root, set `STET_NO_BROWSER_SANDBOX=1`.

    stet test site/src/world.tests    # one module's tests
    stet prove --thorough             # the gate's first half, which takes about a minute
    stet test --thorough --scripts    # its second, which takes 15 to 25 minutes on four cores

The two scripts in slow/ are left out of the gate. Run the first after changing how teams move, and the second after changing the panels.

    stet run slow/many_storms.stet --release
    stet build && SITE=site/tmp/site node slow/every_window.mjs

The tests share site/src/helpers.tests for the page, test/stories.stet for playing a story without it, and test/cards.stet for reading a card. test/watch.stet checks teams with its own measuring, so keep it apart from the code. site/src/layout.tests says which check answers for each part of the layout.
