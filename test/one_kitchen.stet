// Watches two kitchens' stories to their ends, and reads the heading and the cards.
import parallel
import /site/src/world { World }
import ./cards { card, card_of, compare, without_finds }
import ./stories { finish }

fn main() -> u8 {
  (first, second) = parallel.both_complete(() => salmon(), () => wet_wool())
  compare(first + second)
}

// Each of these gives what was seen, beside what should have been.
fn salmon() -> List<(Text, Text)> {
  var world = World(42, only: :salmon)
  world.grant(:select_last(none))
  opening = world.report()
  finish(edit world, frame: 0.1, speed: 4)
  followed = card(world.report())
  world.grant(:select_last(none))
  night = world.report()
  [
    (opening.headline, "36 of 36 salmon teams still out"),
    (card(opening), "Sockeye (salmon): Out 0:00, 1,463 paces from the door, no finds"),
    (followed, "Sockeye (salmon): Home in 2:55, 27th of 36, 4 finds"),
    (without_finds(card_of("Grayling", world)), "Grayling (salmon): Home in 0:40, 1st of 36"),
    (
      "{night.headline} {night.verdict else ""}",
      "Everyone is home in 6:03. They found their own way.",
    ),
    (card(night), "Splash (salmon): Home in 6:03, 36th of 36, 13 finds"),
    (
      night.tallies.filter(tally => tally.went_out).map(tally => tally.smell.name).join(" "),
      "salmon",
    ),
  ]
}

fn wet_wool() -> List<(Text, Text)> {
  var world = World(7, out: 100, only: :wool)
  opening = world.report()
  finish(edit world, frame: 0.1, speed: 4)
  world.grant(:select_last(none))
  night = world.report()
  [
    (opening.headline, "36 of 36 wet wool teams still out"),
    (without_finds(card_of("Stitch", world)), "Stitch (wet wool): Home in 0:43, 1st of 36"),
    (night.headline, "Everyone is home in 4:41."),
    (without_finds(card(night)), "Hem (wet wool): Home in 4:41, 36th of 36"),
  ]
}
