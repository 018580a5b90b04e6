// The valley that a seed gives: a village at its west end, and rocks all the way downwind.
import math { tau }
import random { Rng }
import shading { Vec2, direction, mix, vec2 }
import ./field
import ./rock { Rock }
import ./smell { Smell }

pub const lodge_radius: F32 = 15

// Where a lodge's southern doorpost stands in its wall, from its middle. The other mirrors it.
pub const doorpost = vec2((lodge_radius * lodge_radius - 4 * 4).sqrt(), 4)

// No lodge's middle is west of the first row or north of the first place, and no dog sleeps in a
// yard that's west or north of the corner.
const first_row: F32 = 120
const first_place: F32 = 248
pub const village_corner = vec2(first_row, first_place) - lodge_radius * 2

const ridge_count = 7
const boulder_count = 24

// There's always this much open snow between two rocks, so they can't pen a team in.
const narrowest_gap: F32 = 34

// `slopes` holds the way out from a rock, a lodge or the valley's side. Its length is 1 at their
// feet, and falls to 0 at `feeling_range` from them.
pub type Country { pub readonly rocks: List<Rock>, lodges: List<Vec2>, slopes: List<Vec2> }

const feeling_range: F32 = 16

pub fn Country.new(seed: u32) -> Country {
  var rng = random.stream(seed, 0)
  lodges = place_lodges(edit rng)
  rocks = place_rocks(edit rng)
  obstacles = rocks + lodges.map(center => Rock {
    center,
    axis: vec2(1, 0),
    half_length: 0,
    radius: lodge_radius,
    phase: 0,
  })

  Country { rocks, lodges, slopes: field.filled_by(at => way_out(obstacles, at) + way_in(at)) }
}

pub fn Country.lodge(self, smell: Smell) -> Vec2 { @lodges[Int(smell)] }

// Every door is on the sheltered side of its lodge.
pub fn Country.door(self, smell: Smell) -> Vec2 { @lodge(smell) + vec2(lodge_radius, 0) }

// The slope that a dog feels under its paws, which points away from whatever is in its way.
pub fn Country.slope(self, at: Vec2) -> Vec2 { field.sample(@slopes, at) }

// The slope of the valley's north and south sides alone.
pub fn bank(at: Vec2) -> Vec2 { vec2(0, way_in(at).y) }

pub fn Country.distance_to_rock(self, at: Vec2) -> F32 {
  @rocks.map(rock => rock.distance(at)).min() else F32.infinity()
}

pub fn between(edit rng: Rng, low: F32, high: F32) -> F32 { mix(low, high, F32(rng.float())) }

// The lodges stand in two staggered rows, so that none is straight downwind of another.
fn place_lodges(edit rng: Rng) -> List<Vec2> {
  var lodges = List<Vec2>()
  for place in 0..Smell.all.size {
    x = F32(place % 2) * 95 + between(edit rng, first_row, first_row + 40)
    lodges.push(vec2(x, F32(place) * 56 + between(edit rng, first_place, first_place + 12)))
  }

  rng.shuffle(edit lodges)
  lodges
}

// The ridges go first, since they need the most room. A crowded valley may have fewer boulders.
fn place_rocks(edit rng: Rng) -> List<Rock> {
  var rocks = List<Rock>()
  for _ in 0..2000 {
    if rocks.size == ridge_count + boulder_count { break }
    rock = propose_rock(edit rng, rocks.size < ridge_count)
    has_room = rocks.all(other => {
      (other.center - rock.center).length() > other.reach() + rock.reach() + narrowest_gap
    })

    if has_room { rocks.push(rock) }
  }

  rocks
}

fn propose_rock(edit rng: Rng, is_ridge: Bool) -> Rock {
  half_length = if is_ridge { between(edit rng, 40, 85) } else { between(edit rng, 1, 6) }
  radius = if is_ridge { between(edit rng, 20, 28) } else { between(edit rng, 14, 22) }
  margin = half_length + radius + 65
  x = between(edit rng, 330 + margin, field.width - margin)
  y = between(edit rng, margin, field.height - margin)
  axis = direction(between(edit rng, -1, 1))
  Rock { center: vec2(x, y), axis, half_length, radius, phase: between(edit rng, 0, tau) }
}

fn way_out(obstacles: [Rock], at: Vec2) -> Vec2 {
  var sum = Vec2.zero()
  for rock in obstacles {
    if (at - rock.center).length() > rock.reach() + feeling_range { continue }
    sum += rock.outward(at) * max(1 - rock.distance(at) / feeling_range, 0)
  }

  sum
}

// The valley's sides rise just inside the edge of the map.
fn way_in(at: Vec2) -> Vec2 {
  margin = vec2(2, 2) * feeling_range
  (at.max(margin).min(vec2(field.width, field.height) - margin) - at) / feeling_range
}
