// Which moves the rocks and the lodges' walls leave open to a team.
import shading { Vec2 }
import ./country { Country }
import ./smell { Smell }
import ./team { Places, Team, place_count }

// In one tick, a team has either stayed where it was, or no dog and neither end of its sled has
// come onto a rock, or got in or out of a lodge except by a door that's open to it.
pub spec fn are_respected(land: Country, was: Team, now: Team, open_door: Smell?) -> Bool {
  identical(now.joints, was.joints) or is_allowed(land, was.places(), now.places(), open_door)
}

spec fn is_allowed(land: Country, from: Places, to: Places, open_door: Smell?) -> Bool {
  is_off_rocks(land, to)
    and (every smell in Smell.all { spares_wall(land.lodge(smell), from, to, smell == open_door) })
}

spec fn is_off_rocks(land: Country, places: Places) -> Bool {
  every rock in land.rocks {
    every at in places { not rock.covers(at) }
  }
}

spec fn spares_wall(lodge: Vec2, from: Places, to: Places, is_open: Bool) -> Bool {
  every k in 0..place_count {
    (before, after) = (from[k] - lodge, to[k] - lodge)
    (before.length_squared() < 15 * 15) == (after.length_squared() < 15 * 15)
      or (is_open and before.x > 0 and after.x > 0 and before.y.abs() < 4 and after.y.abs() < 4)
  }
}
