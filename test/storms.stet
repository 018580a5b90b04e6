// Plays whole storms, for the scripts here and in slow/. Every team has to get home, and no leader
// may stand on a rock or off the map for even one tick.
import math { tau }
import parallel
import random { Rng }
import shading { Vec2, direction, vec2 }
import /site/src/country { Country, between }
import /site/src/field
import /site/src/ticks
import /site/src/valley { Valley }
import /site/src/wind { Wind }

const dragging_seconds = 120
const most_minutes = 15

// What a person does to the wind at the start of a storm, before leaving it alone.
pub type Hand = still | scribbling | westward | northward | southward

// Says how each storm went, and returns an exit code.
pub fn play_all(storms: [(u32, Hand)]) -> u8 {
  var code: u8 = 0
  for k, outcome in parallel.map(storms, ((seed, hand)) => play(seed, hand)) {
    (seed, hand) = storms[k]
    Console.print(
      "Storm {seed}, {hand.name}: {outcome.fault else "everyone is home"} after {outcome.seconds} seconds"
    )
    if outcome.fault is not none { code = 1 }
  }

  code
}

data Outcome { seconds: Int, fault: Text? }

fn play(seed: u32, hand: Hand) -> Outcome {
  var valley = Valley(seed), rng = random.new(seed)
  for seconds in 0..most_minutes * 60 {
    if seconds == dragging_seconds and is_widely_bent(valley, seed) == (hand == :still) {
      return Outcome { seconds, fault: "the wind isn't as the hand should have left it" }
    }

    drag = if seconds < dragging_seconds { hand.drag(edit rng) } else { [] }
    for (at, stroke) in drag { valley.bend_wind(at, stroke) }
    for _ in 0..ticks.per_second {
      valley.step()
      if has_trespasser(valley) {
        return Outcome { seconds, fault: "a leader is off the open snow" }
      }
    }

    if valley.teams_out() == 0 { return Outcome { seconds, fault: none } }
  }

  Outcome { seconds: most_minutes * 60, fault: "{valley.teams_out()} teams are still out" }
}

// One second's drag from anywhere on the map, as the place and the length of each stroke.
fn Hand.drag(self, edit rng: Rng) -> List<(Vec2, Vec2)> {
  way = match self {
    :still => return []
    :scribbling => direction(between(edit rng, 0, tau))
    :westward => vec2(-1, 0)
    :northward => vec2(0, -1)
    :southward => vec2(0, 1)
  }

  middle = vec2(between(edit rng, 0, field.width), between(edit rng, 0, field.height))
  stroke = way * between(edit rng, 20, 60)
  List.filled_by(30, k => (middle + stroke * F32(k - 15), stroke))
}

// Whether a fifth of the wind is far from what the seed alone would give.
fn is_widely_bent(valley: Valley, seed: u32) -> Bool {
  var unbent = Wind(seed, valley.land)
  unbent.blow_until(valley.time())
  changes = field.filled_by(at => (valley.wind.at(at) - unbent.at(at)).length())
  changes.count(change => change > 30) * 5 > changes.size
}

fn has_trespasser(valley: Valley) -> Bool {
  valley.households.any(
    household => household.teams.any(team => not is_open_snow(valley.land, team.joints[0]))
  )
}

// Most rocks are too far off to be worth measuring.
fn is_open_snow(land: Country, at: Vec2) -> Bool {
  0 < at.x < field.width
    and 0 < at.y < field.height
    and land.rocks.all(
      rock => (at - rock.center).length() > rock.reach() * 2 or rock.distance(at) > 0
    )
}
