// Where the followed team's mark and pointers go. Places and lengths are in the window's pixels.
import math { tau }
import shading { Vec2, vec2 }
import ./lens { Lens }
import ./smell { Smell }

// The mark goes round the whole team, which reaches this many paces from its middle.
const team_reach: F32 = 15
const least_radius: F32 = 34

// A pointer reaches this far from its own middle.
const pointer_reach: F32 = 16

// `degrees` runs clockwise from the right.
pub data Pointer { at: Vec2, degrees: F32 }

pub data Compass { smell: Smell, at: Vec2, radius: F32, door: Pointer? }

// `middle` is a place in the country, and `to_door` is a way across it.
pub fn Compass.new(smell: Smell, middle: Vec2, to_door: Vec2?, lens: Lens) -> Compass {
  window = lens.turn(lens.size) / lens.pixel
  (at, radius) = (lens.uv_of(middle) * window, max(team_reach / lens.pixel, least_radius))
  Compass {
    smell,
    at,
    radius,
    door: to_door.map(way => Pointer(at, lens.turn(way), radius + pointer_reach, window)),
  }
}

// It stays in the window, even if the team is at the edge or out of sight.
fn Pointer.new(from: Vec2, way: Vec2, distance: F32, window: Vec2) -> Pointer {
  margin = vec2(pointer_reach, pointer_reach)
  Pointer {
    at: (from + way.normalize_or_zero() * distance).max(margin).min(window - margin),
    degrees: way.y.atan2(way.x) * (360 / tau),
  }
}
