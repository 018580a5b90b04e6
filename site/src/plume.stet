// The specks of one household's smell. They're moved on the CPU, so the specks that are drawn are
// the very ones that the dogs catch, and a seed plays out the same way on any GPU.
import math { tau }
import shading { Vec2, direction, random }
import ./field
import ./kitchen { Kitchen }
import ./specks { Speck, Specks }
import ./ticks
import ./wind { Wind }

part proofs/plume

pub const lifetime: F32 = 26
pub const nose_reach: F32 = 1.7

// `owed` is the part of a speck that's left over from earlier ticks, in twentieths.
pub type Plume {
  pub readonly specks: Specks = Specks(),
  seed: Int,
  released: Int = 0,
  owed: Int = 0,
}
  claim @released >= 0 and 0 <= @owed < ticks.per_second

pub fn Plume.new(seed: Int) -> Plume { Plume { seed } }

// All that has ever been cooked for this plume, in twentieths of a speck.
pub spec fn Plume.cooked(self) -> Int { @released * ticks.per_second + @owed }

// Lets one tick's worth of cooking out of the door.
pub fn Plume.leak(edit self, door: Vec2, kitchen: Kitchen, wind: Wind, time: F32) {
  claim @cooked() == old @cooked() + kitchen.specks_a_second()

  // Every whole speck that's cooked goes into the air.
  claim @specks.count() - old @specks.count()
    == @cooked() / ticks.per_second - old @cooked() / ticks.per_second

  due = @owed + kitchen.specks_a_second()
  @owed = due % ticks.per_second
  for _ in 0..due / ticks.per_second {
    @released += 1
    @specks.push(@new_speck(door, wind.at(door), kitchen.pots, time))
  }
}

// Specks that leave together coil together, in three strands, which is what plaits a ribbon. More
// pots make the plait wider.
fn Plume.new_speck(self, door: Vec2, velocity: Vec2, pots: Int, time: F32) -> Speck {
  dice = @seed + @released * 4
  age = random(dice) * ticks.seconds
  strand = F32(@released % 3) / 3 + random(@seed) + random(dice + 1) * 0.07
  girth = (0.15 + F32(pots) * 0.003) * (0.85 + random(dice + 2) * 0.3)
  lean = random(dice + 3) * 2 - 1
  Speck {
    at: door + velocity * age,
    velocity,
    coil: direction(strand * tau + (time - age) * 3.4) * girth,
    stray: lean * 0.004 + lean.powi(31) * 0.14,
    age,
  }
}

// Carries every speck down the wind for a tick, and forgets those that have faded or blown away.
pub fn Plume.drift(edit self, wind: Wind) {
  claim @cooked() == old @cooked() and @specks.count() <= old @specks.count()

  // A coil slowly unwinds, so that far-off ribbons stay apart.
  turn = direction(1.5 * ticks.seconds) * 0.992
  var kept: Size = 0
  for position in 0..@specks.count() {
    speck = @specks.at(position)
    (air, coil) = (wind.at(speck.at), speck.coil.rotate(turn))
    velocity = air + air.perpendicular() * (coil.x + speck.stray)
    (at, age) = (speck.at + velocity * ticks.seconds, speck.age + ticks.seconds)
    if age < lifetime and at.x < field.width + 200 {
      @specks.set(kept, Speck { at, velocity, coil, stray: speck.stray, age })
      kept += 1
    }
  }

  @specks.truncate(kept)
}

inline fn is_within_reach(nose: Vec2, speck: Speck) -> Bool {
  claim result == touches(nose, speck)

  (speck.nearest_to(nose) - nose).length_squared() <= nose_reach * nose_reach
}

// The rule that sniffing has to follow, which is kept apart from it.
pub spec fn touches(nose: Vec2, speck: Speck) -> Bool {
  is_at_nose(nose, closest_pass(nose, speck))
}

spec fn is_at_nose(nose: Vec2, place: Vec2) -> Bool {
  (east, south) = (place.x - nose.x, place.y - nose.y)
  east * east + south * south <= F32(1.7) * F32(1.7)
}

// A speck has flown straight for the last twentieth of a second, or since it left its door. It was
// nearest to a nose when it drew level with it, or else at one end of that path.
pub spec fn closest_pass(nose: Vec2, speck: Speck) -> Vec2 {
  (speed, flight) = (speck.velocity, if speck.age < 0.05 { speck.age } else { F32(0.05) })
  past = (speck.at.x - nose.x) * speed.x + (speck.at.y - nose.y) * speed.y
  since_level = past / (speed.x * speed.x + speed.y * speed.y)
  since: F32 = if since_level > 0 { since_level } else { 0 }
  ago = if since > flight { flight } else { since }
  Vec2 { x: speck.at.x - speed.x * ago, y: speck.at.y - speed.y * ago }
}

// For each nose, gives the position in `specks` of one that has touched it in this tick, if any
// has.
pub fn Plume.sniff(self, noses: [Vec2]) -> List<Int?> {
  claim result.size == noses.size
  claim every nose in 0..noses.size {
    if result[nose] is some(caught) {
      0 <= caught < @specks.count() and touches(noses[nose], @specks.at(caught))
    }
  }

  // A nose that's on the map misses nothing.
  claim every nose in 0..noses.size {
    if result[nose] is none and 0 <= noses[nose].x <= field.width {
      every missed in 0..@specks.count() { not touches(noses[nose], @specks.at(missed)) }
    }
  }

  strips = sort_into_strips(noses)
  var catches = List<Int?>.filled(noses.size, none)
  for position in 0..@specks.count() {
    speck = @specks.at(position)
    (first, last) = strips_crossed(speck)
    spec earlier = catches
    for strip in first..=last {
      invariant every nose in 0..noses.size {
        if catches[nose] is none {
          earlier[nose] is none
            and not (touches(noses[nose], speck)
              and (any done in first..strip { strips[done].has(nose) }))
        }
      }

      spec before_strip = catches
      for done, nose in strips[strip] {
        invariant every other in 0..noses.size {
          if catches[other] is none {
            before_strip[other] is none
              and not (strips[strip][..done].has(other) and touches(noses[other], speck))
          }
        }

        if is_within_reach(noses[nose], speck) { catches[nose] = position }
      }
    }

    prove every nose in 0..noses.size {
      if touches(noses[nose], speck) and 0 <= noses[nose].x <= field.width {
        catches[nose] is not none
      }
    } by {
      touching_shares_a_strip(noses[nose], speck)
    }
  }

  catches
}

// The country is cut into narrow strips from north to south, so that a speck only has to be held up
// to the few noses that reach into the strips that it has crossed.
const strip_count = 400

// This is a little more than a nose's reach, so that rounding can't hide a speck in the next strip.
const strip_reach: F32 = 2

inline fn strip_of(x: F32) -> Int {
  (x * (strip_count / field.width)).to_int_clamped(0, strip_count - 1)
}

inline fn strips_crossed(speck: Speck) -> (Int, Int) {
  (start, end) = (strip_of(speck.ago(speck.flight()).x), strip_of(speck.at.x))
  (min(start, end), max(start, end))
}

fn sort_into_strips(noses: [Vec2]) -> List<List<Int>> {
  claim result.size == strip_count
  claim every nose, at in noses {
    every strip in strip_of(at.x - strip_reach)..=strip_of(at.x + strip_reach) {
      result[strip].has(nose)
    }
  }

  var strips = List.filled(strip_count, List<Int>())
  for nose, at in noses {
    for strip in strip_of(at.x - strip_reach)..=strip_of(at.x + strip_reach) {
      strips[strip].push(nose)
    }
  }

  strips
}
