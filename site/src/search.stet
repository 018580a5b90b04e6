// Finds the team that a person means. While any team is out, it's one of those, and is found where
// it's running. Once everyone is home, it's any that went out, and is found by its thread.
import shading { Vec2 }
import ./geometry { distance_to_line }
import ./logbook { Logbook }
import ./smell { Smell }
import ./team
import ./valley { TeamId, Valley }

pub fn nearest(valley: Valley, log: Logbook, place: Vec2) -> TeamId? {
  ids = if valley.is_everyone_home() { log.arrivals(none) } else { valley.ids_out() }
  ids.min_by(id => distance(valley, id, place))
}

// The nearest team, if it's within `reach` paces.
pub fn within(valley: Valley, log: Logbook, place: Vec2, reach: F32) -> TeamId? {
  id = try nearest(valley, log, place)
  gap = distance(valley, id, place)

  // A running team stretches two links each way from its middle.
  is_near = if valley.is_home(id) { gap <= reach } else { gap < reach + team.link * 2 }
  if is_near { id } else { none }
}

// The team that's farthest from its door, or else was the last home, of one household or of all.
// Asking again for one household steps back through its arrivals from `selected`, and round again.
pub fn last(valley: Valley, log: Logbook, only: Smell?, selected: TeamId?) -> TeamId? {
  if not valley.is_everyone_home() {
    still_out = valley.ids_out().filter(id => only is none or only == id.smell)
    return still_out.max_by(id => valley.distance_from_home(id))
  }

  arrivals = log.arrivals(only)
  position = arrivals.find_where(id => selected == id) else 0
  if only is none or position == 0 { arrivals.last() } else { arrivals[position - 1] }
}

fn distance(valley: Valley, id: TeamId, place: Vec2) -> F32 {
  if not valley.is_home(id) { return (valley.team(id).middle() - place).length() }

  points = valley.thread(id).points
  var least = F32.infinity()
  for k in 1..points.size {
    least = min(least, distance_to_line(place, points[k - 1].at, points[k].at))
  }

  least
}
