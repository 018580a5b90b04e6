// Finds the way from a lost leader to the nearest thick part of its ribbon. It's only for a person
// to look at.
import shading { Vec2, clamp, direction, exp, smoothstep }
import ./field
import ./specks { Specks }
import ./valley { TeamId, Valley }

// Specks are counted in squares of this many paces. A ribbon puts dozens in one, and strays a few.
const square: F32 = 20
const columns = 80
const rows = 45
const most_strays: F32 = 7
const thick: F32 = 18

// This is in radians a second.
const fastest_turn: F32 = 4

// `at` is the middle of the specks in one square.
data Clump { at: Vec2, count: F32 }

// `wanted` is the way to the ribbon, and the needle swings toward it.
pub type Needle { wanted: Vec2, pub readonly way: Vec2 }

// A team's needle after a frame. It has one only while it's out and lost. The specks move only in a
// tick, so there's no need to count them again between two.
pub fn after_frame(
  last: Needle?,
  valley: Valley,
  id: TeamId,
  seconds: F32,
  has_ticked: Bool,
) -> Needle? {
  if valley.is_home(id) or valley.team(id).mind.is_on_scent() { return none }
  (nose, door) = (valley.team(id).nose(), valley.land.door(id.smell))
  specks = valley.households[Int(id.smell)].plume.specks
  var needle = last else return Needle(nose, specks, door)
  if has_ticked { needle.aim(nose, specks, door) }
  needle.swing(seconds)
  needle
}

pub fn Needle.new(nose: Vec2, specks: Specks, door: Vec2) -> Needle {
  way = way_to_ribbon(nose, specks, door, Vec2.zero())
  Needle { wanted: way, way }
}

pub fn Needle.aim(edit self, nose: Vec2, specks: Specks, door: Vec2) {
  @wanted = way_to_ribbon(nose, specks, door, @wanted)
}

pub fn Needle.swing(edit self, seconds: F32) {
  (angle, limit) = (@way.cross(@wanted).atan2(@way.dot(@wanted)), fastest_turn * seconds)
  @way = @way.rotate(direction(clamp(angle * (1 - exp(seconds * -4)), -limit, limit)))
}

// Each clump pulls, and the nearest by far the hardest, so the way doesn't hop from one square to
// the next. Those away from `last_way` count as farther, so it doesn't waver between two parts.
fn way_to_ribbon(nose: Vec2, specks: Specks, door: Vec2, last_way: Vec2) -> Vec2 {
  var pull = Vec2.zero()
  for clump in clumps(specks) {
    way = (clump.at - nose).normalize_or_zero()
    distance = (clump.at - nose).length() * (1.15 - way.dot(last_way) * 0.15) + square / 2
    pull += way * (smoothstep(most_strays, thick, clump.count) * (200 / distance).powi(12))
  }

  // If the wind has scattered the whole ribbon, the door is where it will be thick again.
  pull.normalize() else (door - nose).normalize_or_zero()
}

// This leaves out the specks that have blown off the map, where no team can go.
fn clumps(specks: Specks) -> List<Clump> {
  var sums = List.filled(columns * rows, Vec2.zero()), counts = List.filled(columns * rows, F32(0))
  for position in 0..specks.count() {
    at = specks.at(position).at
    if 0 <= at.x < field.width and 0 <= at.y < field.height {
      row = (at.y / square).to_int_clamped(0, rows - 1)
      k = row * columns + (at.x / square).to_int_clamped(0, columns - 1)
      sums[k] += at
      counts[k] += 1
    }
  }

  var found = List<Clump>()
  for k, count in counts {
    if count > most_strays { found.push(Clump { at: sums[k] / count, count }) }
  }

  found
}
