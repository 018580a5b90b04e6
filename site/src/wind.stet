// The gale, in paces a second. It's worked out from a stream function, which is a height at every
// place, and whose contours the air follows. Air that moves that way neither piles up nor thins
// out.
import math { tau }
import random
import shading { Vec2, direction, saturate, sin, smoothstep, vec2 }
import ./country { Country, between }
import ./field
import ./rock { Rock }

pub const gale: F32 = 74
pub const bend_radius: F32 = 150
const bend_seconds: F32 = 9

// One of the waves that roll down the valley and make the wind wander.
data Swell { wave: Vec2, rate: F32, phase: F32, height: F32 }

// How the rocks change the wind at one node. The stream function is read at `source`, which is the
// same place for all of a rock. So no contour crosses one, and the air goes round it. `openness`
// runs from 0 on a rock to 1 in the open, and `lift` keeps the air from grazing its foot.
data Shelter { at: Vec2, source: Vec2, openness: F32, lift: Vec2 }

// `bends` has the way that a person has turned the wind at each node, with a length from 0 to 1.
// Those wear off, but `was_bent` stays.
pub type Wind {
  pub readonly velocities: List<Vec2>,
  shelters: List<Shelter>,
  swells: List<Swell>,
  veer_phase: F32,
  bends: List<Vec2>,
  time: F32 = 0,
  pub readonly was_bent: Bool = false,
}

pub fn Wind.new(seed: u32, land: Country) -> Wind {
  var rng = random.stream(seed, 1), swells = List<Swell>()
  for length in [F32(1100), 680, 430, 270, 170] {
    wave = direction(between(edit rng, -1, 1)) * (tau / length)
    swells.push(Swell {
      wave,
      rate: wave.x * gale * between(edit rng, 0.45, 0.65),
      phase: between(edit rng, 0, tau),
      height: between(edit rng, 6, 9) * length / tau,
    })
  }

  calm = field.filled_by(_ => vec2(0, 0))
  shelters = field.filled_by(at => shelter_at(land, at))
  var wind = Wind {
    velocities: calm,
    shelters,
    swells,
    veer_phase: between(edit rng, 0, tau),
    bends: calm,
  }

  wind.blow_until(0)
  wind
}

pub inline fn Wind.at(self, place: Vec2) -> Vec2 { field.sample(@velocities, place) }

// Moves the weather on to this many seconds after the storm began. `force` is 1 for a full gale.
pub fn Wind.blow_until(edit self, time: F32, force: F32 = 1) {
  fading = ((@time - time) / bend_seconds).exp()
  @time = time
  veer = sin(time * 0.085 + @veer_phase) * 0.13 + sin(time * 0.21 + @veer_phase * 3) * 0.06
  heights = @shelters.map(shelter => @stream_height(shelter.source, veer))
  for node, shelter in @shelters {
    slope = field.slope(heights, node % field.columns, node / field.columns)
    bend = @bends[node] * fading
    unbent = vec2(slope.y, -slope.x) * (force * (1 - bend.length()))
    @velocities[node] = unbent + bend * (gale * 1.2 * shelter.openness) + shelter.lift
    @bends[node] = bend
  }
}

// Turns the wind around a place toward the way that a hand has just moved there.
pub fn Wind.bend(edit self, at: Vec2, stroke: Vec2) {
  // The wind can't be bent unnoticed.
  claim @was_bent or identical(self, old self)

  toward = stroke.normalize() else return
  for node, shelter in @shelters {
    nearness = smoothstep(bend_radius, 0, (shelter.at - at).length())
    if nearness > 0 {
      @bends[node] = @bends[node].mix(toward, nearness * saturate(stroke.length() / 45))
      @was_bent = true
    }
  }
}

// The contours spread apart down the valley, which fans the ribbons out over all of it.
fn Wind.stream_height(self, at: Vec2, veer: F32) -> F32 {
  var height = gale * (at.y - field.height / 2 - at.x * veer) / (1 + at.x / 3200)
  for swell in @swells {
    height += sin(swell.wave.dot(at) - swell.rate * @time + swell.phase) * swell.height
  }

  height
}

fn shelter_at(land: Country, at: Vec2) -> Shelter {
  var source = at, total: F32 = 1, nearest = F32.infinity()
  for rock in land.rocks {
    if (at - rock.center).length() > rock.reach() * 4 { continue }
    distance = rock.distance(at)
    weight = pull(rock, distance)
    source += rock.center * weight
    total += weight
    nearest = min(nearest, distance)
  }

  slope = land.slope(at)
  lift = slope / max(slope.length(), 1) * (if nearest < 30 { 22 } else { 0 })
  Shelter { at, source: source / total, openness: smoothstep(2, 30, nearest), lift }
}

// A rock's weight in the blend of sources is huge at its foot, and nothing a little way off.
fn pull(rock: Rock, distance: F32) -> F32 {
  nearness = saturate(1 - distance / (rock.radius * 2.5 + rock.half_length * 1.2)).powi(4)
  nearness / (1.001 - nearness)
}
