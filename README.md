# The Smell of Home

288 sled teams are out in a blizzard, in which the only colors are the smells of eight kitchens. A lost team is gray, and zigzags across the wind. When its leader catches one speck of home, the color runs back along the harness and the sled swings upwind. Each homecoming puts another pot on that stove, which thickens its ribbon. When the last door has opened, usually after five to ten minutes, the snow clears and shows what they were crossing.

    stet run    # serves it at http://127.0.0.1:8080, for a browser that has WebGPU

- **Drag** to bend the wind, and carry a smell to a straggler. The last sixteen are circled in the color that they need.
- **Tap a team** to meet its leader and follow it to its door. A kitchen's button follows its farthest team, and F the farthest of all. Escape lets go.
- **Scroll or pinch** to zoom. Two fingers, or a drag with Shift held, move the view.
- P pauses, H hurries, and N starts another storm. Each has a button too.
- `/?seed=7` chooses the country and its storm. `/?out=5` leaves only the five nearest teams out, for a short story.

## Its rules

**Proved** (kitchen.stet, mind.stet, plume.stet and trail.stet):

- A kitchen has one pot, and one more for each team that's home. Welcoming a team changes no other team's place, and always raises the number of specks that the kitchen is to give off. That number never falls below 100 a second.
- Whatever a leader has been through, it's on the scent exactly when it has been told of a whiff within the span of its memory.
- A whiff starts the search again with a short cast. A lost leader turns at the end of each cast, or where its way is barred, and each cast is longer than the last, up to a limit.
- Any speck that the search gives to a nose is a real speck of that plume, within reach of that nose. That the reach is measured rightly, and that the search misses no speck, are only tested.
- A sled's track never holds more than 1,200 marks.

**Only tested:**

- Left alone, every team gets home. test/left_alone.stet plays three storms to their ends, and checks once a second that no leader is on a rock or off the map. slow/many_storms.stet does the same for 17 more, outside the gate. Nothing rescues a lost team, so this isn't promised of every seed.
- A leader is told of a whiff exactly when a speck of its own household's smell touches its nose. The specks that are drawn are those same specks.
- A team runs upwind on the scent, and across the wind off it. It steers only by its whiffs and how stale they were, the wind on its face and the slope under its paws. Within 18 paces of its own door, and on the scent, it's let in.
- More pots really do put more specks in the air, and the specks go round the rocks.
- The same seed gives the same country and storm, speck for speck.
- A drag bends the wind nearby, and wears off. The snow clears only once everyone is home.
- The picture has the smells, gaps, dogs, sleds, tracks, lodges, stragglers' rings and the night where they should be, and the page's counts and names are right. The northern lights, the loose flakes, the fading of other smells while a team is followed, and the ring at a leader's nose have only been looked at.

It has only been run on a software GPU, so its frame rate on a real one hasn't been measured.

## The code

It's all in site/src. valley.stet is everything that happens, as plain values that move in ticks, and is the place to start. world.stet adds the clock, the camera and a person's wishes. draw/picture.stet draws a world, with a module for each thing in it, and app.stet is the page. Teams pass through one another.

The page uses Stet's look, icons, tooltips, shortcuts and extra/gestures. It leaves extra/zoomable, which scales markup and takes a drag for panning, where here a drag bends the wind. It leaves toasts too, since 288 homecomings would bury the picture in them.
