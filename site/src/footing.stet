// Rocks and walls are solid. A leader feels its own way round them, and this keeps the rest of its
// team off them too, and brings a team that's been let in through its doorway.
import shading { Vec2, vec2 }
import ./country { Country, doorpost, lodge_radius }
import ./smell { Smell }
import ./solids
import ./team { Team, differ_only_in_place, joint_count, leader_joint }

// A joint is eased away from a rock or a wall that's nearer than this. It's half of a doorway, so
// the two posts ease a team to the middle of that.
const elbow_room = doorpost.y

// Swings a team that has just run for a tick clear of any corner that it's cutting.
pub fn keep_clear(edit team: Team, land: Country) {
  claim solids.are_respected(land, old team.moved_back(), team, none)

  // The ground may stop a leader, but it can't carry one anywhere, or tell it anything.
  claim identical(team.joints[0], old team.joints[0]) or identical(team, old team.moved_back())
  claim differ_only_in_place(team, old team)

  var shoves = [Vec2.zero(); joint_count]
  for k in 1..joint_count { shoves[k] = shove_at(team.joints[k], land, none) }
  if shoves.any(push => push != Vec2.zero()) { team.give_way(shoves, 1) }
  stop_if_blocked(edit team, land, none)
}

// Brings a team that's been let in one tick nearer to its hearth.
pub fn haul_in(edit team: Team, land: Country, home: Smell) {
  claim solids.are_respected(land, old team, team, home)

  lodge = land.lodge(home)
  through = team.joints.find_where(joint => not is_through(joint, lodge)) else joint_count

  // The farther a leader is to one side of the doorway, the farther out from the door it aims.
  porch = lodge + vec2(min(10 + (team.joints[leader_joint] - lodge).y.abs() * 1.8, 25), 0)
  team.go_indoors(if through == 0 { porch } else { lodge }, through)

  // The doorway is shut to a joint until those ahead are in it, so a tangled team goes in by turns.
  var shoves = [Vec2.zero(); joint_count], open_door: Smell? = home
  for k in through..joint_count {
    shoves[k] = shove_at(team.joints[k], land, open_door)
    if (team.joints[k] - lodge).length() > lodge_radius + 2.5 { open_door = none }
  }

  team.give_way(shoves, through)
  stop_if_blocked(edit team, land, home)
}

// Whether a joint is so far into a lodge that all that's drawn round it is under the roof.
pub fn is_through(joint: Vec2, lodge: Vec2) -> Bool { (joint - lodge).length() < lodge_radius - 3 }

// The shoves are meant to be enough, and this makes sure of it whatever the wind has done.
fn stop_if_blocked(edit team: Team, land: Country, open_door: Smell?) {
  earlier = team.moved_back()
  if not solids.allow(land, earlier.places(), team.places(), open_door) { team = earlier }
}

fn shove_at(joint: Vec2, land: Country, open_door: Smell?) -> Vec2 {
  var sum = Vec2.zero()

  // Most teams are on level snow, with nothing near.
  if land.slope(joint).length_squared() < 0.1 { return sum }
  for rock in land.rocks {
    if (joint - rock.center).length() < rock.reach() + elbow_room {
      sum += shove(rock.outward(joint), rock.distance(joint))
    }
  }

  for smell in Smell.all {
    at = joint - land.lodge(smell)
    sum += if smell == open_door {
      shove_from_wall(at)
    } else {
      shove(at, at.length() - lodge_radius)
    }
  }

  sum
}

// `at` is from the middle of a lodge whose door is open, and may be inside it.
fn shove_from_wall(at: Vec2) -> Vec2 {
  rim = at.normalize_or_zero() * lodge_radius
  post = vec2(doorpost.x, if at.y < 0 { -doorpost.y } else { doorpost.y })
  away = at - (if rim.x > post.x { post } else { rim })
  shove(away, away.length())
}

// Half of the way back to elbow room in each tick is firm, without being a jerk.
fn shove(away: Vec2, distance: F32) -> Vec2 {
  away.normalize_or_zero() * (max(elbow_room - distance, 0) / 2)
}
