// Watches two whole storms as a person would, and reads the cards at the end.
import parallel
import random
import /site/src/world { World }
import ./cards { card, card_of, compare, without_finds }

fn main() -> u8 {
  (first, second) = parallel.both_complete(() => follow_sockeye(), () => follow_nobody())
  compare(first + second)
}

// Each of these gives what was seen, beside what should have been.
fn follow_sockeye() -> List<(Text, Text)> {
  var world = World(42)
  world.grant(:select_last(none))
  opening = card(world.report())
  while world.report().leader?.doing != :home { world.advance(0.1) }
  let_in = card(world.report())
  while world.valley.calm() < 1 { world.advance(0.1, speed: 4) }
  [
    (opening, "Sockeye (salmon): Out 0:00, 1,463 paces from the door, no finds"),
    (let_in, "Sockeye (salmon): Home in 2:55, 238th of 288, 4 finds"),
    (card(world.report()), let_in),
  ]
}

// The frames are of every length, and a third each are paused, plain and hurried.
fn follow_nobody() -> List<(Text, Text)> {
  var world = World(7), rng = random.new(1)
  while not world.valley.is_everyone_home() {
    world.advance(F32(rng.float()) * 0.1, speed: [0, 1, 4][rng.below(3)])
  }

  world.grant(:select_last(none))
  news = world.report()
  [
    (
      "{news.headline} {news.verdict else ""}",
      "Everyone is home in 5:57. They found their own way.",
    ),
    (card(news), "Pudding (hot bannock): Home in 5:57, 288th of 288, 8 finds"),
    (card_of("Cirrus", world), "Cirrus (bilberry jam): Home in 0:16, 1st of 288, 4 finds"),
    (without_finds(card_of("Meteor", world)), "Meteor (bilberry jam): Home in 0:58, 31st of 288"),
    (without_finds(card_of("Croon", world)), "Croon (cranberries): Home in 0:58, 31st of 288"),
    (without_finds(card_of("Curd", world)), "Curd (hot bannock): Home in 0:58, 33rd of 288"),
  ]
}
