// Plays whole storms with nobody touching the wind. Every team has to get home, and none may ever
// stand on a rock or leave the map.
import /site/src/field
import /site/src/ticks
import /site/src/valley { Valley }

const seeds: [u32; _] = [1, 2, 3]
const most_minutes = 15

fn main() -> u8 {
  for seed in seeds {
    if fault_in_storm(seed) is some(fault) {
      Console.print("Storm {seed}: {fault}")
      return 1
    }
  }

  0
}

pub fn fault_in_storm(seed: u32) -> Text? {
  var valley = Valley(seed)
  for second in 0..most_minutes * 60 {
    for _ in 0..ticks.per_second { valley.step() }
    if has_trespasser(valley) {
      return "a leader is off the open snow after {second} seconds"
    }

    if valley.teams_out() == 0 {
      Console.print("Storm {seed}: everyone is home after {second} seconds")
      return none
    }
  }

  "{valley.teams_out()} teams are still out after {most_minutes} minutes"
}

fn has_trespasser(valley: Valley) -> Bool {
  valley.households.any(household => household.teams.any(team => {
    at = team.joints[0]
    not (0 < at.x < field.width
      and 0 < at.y < field.height
      and valley.land.distance_to_rock(at) > 0)
  }))
}
