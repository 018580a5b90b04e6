// Which moves the rocks and the lodges' walls leave open to a team.
import shading { Vec2 }
import ./country { Country, doorpost, lodge_radius }
import ./smell { Smell }
import ./team { Places, Team, place_count }

// In one tick, a team has either stayed where it was, or no dog and neither end of its sled has
// come onto a rock, or got in or out of a lodge except by a door that's open to it.
pub spec fn are_respected(land: Country, was: Team, now: Team, open_door: Smell?) -> Bool {
  identical(now.joints, was.joints) or is_allowed(land, was.places(), now.places(), open_door)
}

spec fn is_allowed(land: Country, from: Places, to: Places, open_door: Smell?) -> Bool {
  is_off_rocks(land, to)
    and (every smell in Smell.all { spares_wall(land.lodge(smell), from, to, smell == open_door) })
}

pub spec fn is_off_rocks(land: Country, places: Places) -> Bool {
  every rock in land.rocks {
    every at in places { not rock.covers(at) }
  }
}

spec fn spares_wall(lodge: Vec2, from: Places, to: Places, is_open: Bool) -> Bool {
  every k in 0..place_count {
    (before, after) = (from[k] - lodge, to[k] - lodge)
    (before.length_squared() < 15 * 15) == (after.length_squared() < 15 * 15)
      or (is_open and before.x > 0 and after.x > 0 and before.y.abs() < 4 and after.y.abs() < 4)
  }
}

// A team is short, so most rocks and lodges can be passed over as too far east or west of it.
pub fn allow(land: Country, from: Places, to: Places, open_door: Smell?) -> Bool {
  claim result == is_allowed(land, from, to, open_door)

  (west_before, west_after) = (extent(from).0, extent(to).0)
  for smell in Smell.all {
    lodge = land.lodge(smell)
    if west_before - lodge.x > lodge_radius and west_after - lodge.x > lodge_radius {
      proof is_east_of(lodge, from, west_before)
      proof is_east_of(lodge, to, west_after)
      continue
    }

    if hits_wall(lodge, from, to, smell == open_door) { return false }
  }

  not hits_rock(land, to)
}

pub fn hits_rock(land: Country, places: Places) -> Bool {
  claim result != is_off_rocks(land, places)

  (west, east) = extent(places)
  land.rocks.any(rock => {
    is_far = rock.center.x + rock.reach() < west or rock.center.x - rock.reach() > east
    not is_far and places.any(at => rock.covers(at))
  })
}

fn extent(places: Places) -> (F32, F32) {
  claim every at in places { not (at.x < result.0 or at.x > result.1) }

  var west = F32.infinity(), east = -F32.infinity()
  for at in places {
    if at.x < west { west = at.x }
    if at.x > east { east = at.x }
  }

  (west, east)
}

fn hits_wall(lodge: Vec2, from: Places, to: Places, is_open: Bool) -> Bool {
  claim result != spares_wall(lodge, from, to, is_open)

  for k in 0..place_count {
    (before, after) = (from[k] - lodge, to[k] - lodge)
    if is_under_roof(before) == is_under_roof(after) { continue }
    if not (is_open and is_between_posts(before) and is_between_posts(after)) { return true }
  }

  false
}

// These take a place from the middle of a lodge.
fn is_under_roof(at: Vec2) -> Bool { at.length_squared() < lodge_radius * lodge_radius }

fn is_between_posts(at: Vec2) -> Bool { at.x > 0 and at.y.abs() < doorpost.y }

proof fn is_east_of(lodge: Vec2, places: Places, west: F32) {
  require west - lodge.x > lodge_radius, (every at in places { not at.x < west })

  claim every k in 0..place_count { not is_under_roof(places[k] - lodge) }

  prove every k in 0..place_count { not is_under_roof(places[k] - lodge) } by {
    is_clear_of_roof(places[k] - lodge, west - lodge.x)
  }
}

proof fn is_clear_of_roof(at: Vec2, least: F32) {
  require least > lodge_radius, not at.x < least

  claim not is_under_roof(at)
}
