// Plays whole storms, for the scripts here and in slow/. Every team has to get home and indoors,
// and watch.stet mustn't find fault with any of them for even one tick, or with its thread.
import math { tau }
import parallel
import random { Rng }
import shading { Vec2, direction, vec2 }
import /site/src/country { between }
import /site/src/field
import /site/src/ticks
import /site/src/valley { Valley }
import /site/src/wind { Wind }
import ./watch

const dragging_seconds = 120
const most_minutes = 15

// This is how long the last team has to get indoors.
const closing_seconds = 10

// What a person does to the wind at the start of a storm, before leaving it alone.
pub type Hand = still | scribbling | westward | northward | southward

// Says how each storm went, and returns an exit code.
pub fn play_all(storms: [(u32, Hand)]) -> u8 {
  var code: u8 = 0
  for k, outcome in parallel.map(storms, ((seed, hand)) => play(seed, hand)) {
    (seed, hand) = storms[k]
    Console.print(
      "Storm {seed}, {hand.name}: {outcome.fault else "everyone is home"} after {outcome.seconds} seconds"
    )
    if outcome.fault is not none { code = 1 }
  }

  code
}

data Outcome { seconds: Int, fault: Text? }

fn play(seed: u32, hand: Hand) -> Outcome {
  var valley = Valley(seed), rng = random.new(seed)
  for seconds in 0..most_minutes * 60 {
    if seconds == dragging_seconds and is_widely_bent(valley, seed) == (hand == :still) {
      return Outcome { seconds, fault: "the wind isn't as the hand should have left it" }
    }

    drag = if seconds < dragging_seconds { hand.drag(edit rng) } else { [] }
    for (at, stroke) in drag { valley.bend_wind(at, stroke) }
    if play_watched(edit valley, 1) is some(fault) { return Outcome { seconds, fault } }
    if valley.is_everyone_home() { return Outcome { seconds, fault: see_indoors(edit valley) } }
  }

  Outcome { seconds: most_minutes * 60, fault: "{valley.teams_out()} teams are still out" }
}

// One second's drag from anywhere on the map, as the place and the length of each stroke.
fn Hand.drag(self, edit rng: Rng) -> List<(Vec2, Vec2)> {
  way = match self {
    :still => return []
    :scribbling => direction(between(edit rng, 0, tau))
    :westward => vec2(-1, 0)
    :northward => vec2(0, -1)
    :southward => vec2(0, 1)
  }

  middle = vec2(between(edit rng, 0, field.width), between(edit rng, 0, field.height))
  stroke = way * between(edit rng, 20, 60)
  List.filled_by(30, k => (middle + stroke * F32(k - 15), stroke))
}

// Whether a fifth of the wind is far from what the seed alone would give.
fn is_widely_bent(valley: Valley, seed: u32) -> Bool {
  var unbent = Wind(seed, valley.land)
  unbent.blow_until(valley.time())
  changes = field.filled_by(at => (valley.wind.at(at) - unbent.at(at)).length())
  changes.count(change => change > 30) * 5 > changes.size
}

// Stops at the first fault, and says what it is.
fn play_watched(edit valley: Valley, seconds: Int) -> Text? {
  for _ in 0..seconds * ticks.per_second {
    before = valley.households.map(household => household.teams)
    valley.step()
    for place, household in valley.households {
      fault = watch.find_fault(before[place], household, valley.land, valley.time())
      if fault is not none { return fault }
    }
  }

  none
}

fn see_indoors(edit valley: Valley) -> Text? {
  if play_watched(edit valley, closing_seconds) is some(fault) { return fault }
  for household in valley.households {
    if not household.teams.all(team => watch.is_indoors(team, valley.land, household.smell)) {
      return "a {household.smell.name} team is home, but not indoors"
    }

    for thread in household.threads {
      fault = watch.thread_fault(thread, valley.land, household.smell) else continue
      return "a {household.smell.name} thread {fault}"
    }
  }

  none
}
