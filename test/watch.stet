// Watches teams from one tick to the next, for anything that would look wrong to someone who's
// following them. It does its own measuring, so that it shares no slip with the code that it
// checks.
import shading { Vec2, vec2 }
import /site/src/country { Country }
import /site/src/field
import /site/src/household { Household }
import /site/src/smell { Smell }
import /site/src/team { Team }
import /site/src/thread { Thread }

// What's wrong with the first team that has moved badly since they were `before`, if any has.
pub fn find_fault(before: [Team], household: Household, land: Country, time: F32) -> Text? {
  for number, team in household.teams {
    is_door_open = household.kitchen.is_home[number] and household.door_openness(time) == 1
    open_lodge: Smell? = if is_door_open { household.smell } else { none }
    if team_fault(before[number], team, land, household.smell, open_lodge) is some(fault) {
      return "{household.smell.name} team {number} {fault}"
    }
  }

  none
}

pub fn is_indoors(team: Team, land: Country, home: Smell) -> Bool {
  team.joints.all(joint => (joint - land.lodge(home)).length() < 8)
}

// What's wrong with a thread once its team is home, if anything is.
pub fn thread_fault(thread: Thread, land: Country, home: Smell) -> Text? {
  if thread.points.last()?.at != land.lodge(home) + vec2(15, 0) { return "stops short of its door" }
  for k in 1..thread.points.size {
    (from, to) = (thread.points[k - 1].at, thread.points[k].at)
    if (to - from).length() > 25 { return "has a jump in it" }
    for smell in Smell.all {
      is_under_roof = List
        .filled_by(10, step => from.mix(to, F32(step) / 10))
        .any(at => (at - land.lodge(smell)).length() < 14.99)
      if is_under_roof { return "goes through a wall" }
    }
  }

  none
}

fn team_fault(was: Team, now: Team, land: Country, home: Smell, open_lodge: Smell?) -> Text? {
  if is_indoors(was, land, home) and is_indoors(now, land, home) { return none }
  leader = now.joints[0]
  if not (0 < leader.x < field.width and 0 < leader.y < field.height) { return "is off the map" }
  if now.joints == was.joints { return "has stuck" }
  for k in 1..5 {
    if (now.joints[k] - now.joints[k - 1]).length() > 5.41 { return "has stretched its harness" }
  }

  // Most rocks are too far off to be worth measuring.
  rocks = land.rocks.filter(rock => (leader - rock.center).length() < rock.reach() + 40)
  earlier = dogs_and_sled(was)
  for k, at in dogs_and_sled(now) {
    // A pair that's swinging round in open snow can cover 1.8 paces in a tick, and a dog is 5 long.
    if not (at - earlier[k]).length() < 2.5 { return "has jumped" }
    if rocks.any(rock => rock.distance(at) <= 0) { return "is on a rock" }
    for smell in Smell.all {
      (from, to) = (earlier[k] - land.lodge(smell), at - land.lodge(smell))
      if (from.length() < 15) == (to.length() < 15) { continue }
      if not [from, to].all(end => end.x > 0 and end.y.abs() < 4) { return "is through a wall" }
      if smell != open_lodge { return "is through a door that isn't open to it" }
    }
  }

  none
}

fn dogs_and_sled(team: Team) -> List<Vec2> {
  var places: List<Vec2> = [team.joints[0], team.joints[3], team.joints[4]]
  for rank in 1..=2 {
    aside = (team.joints[rank - 1] - team.joints[rank]).normalize_or_zero().perpendicular() * 1.35
    places.extend([team.joints[rank] - aside, team.joints[rank] + aside])
  }

  places
}
