// Where the followed team's mark and pointers go. Places and lengths are in the window's pixels.
import math { tau }
import shading { Vec2, vec2 }
import ./lens { Lens }
import ./smell { Smell }

// The mark goes round the whole team, which reaches this many paces from its middle.
const team_reach: F32 = 15
const least_radius: F32 = 12

// A pointer reaches this far from its own middle, and the two need an orbit this wide.
const pointer_reach: F32 = 16
const least_orbit: F32 = 37

// `degrees` runs clockwise from the right.
pub data Pointer { at: Vec2, degrees: F32 }

pub data Compass { smell: Smell, at: Vec2, radius: F32, door: Pointer?, ribbon: Pointer? }

// `middle` is a place in the country, and the others are ways across it. One pointer goes farther
// out than the other, since they often agree.
pub fn Compass.new(
  smell: Smell,
  middle: Vec2,
  to_door: Vec2?,
  to_ribbon: Vec2?,
  lens: Lens,
) -> Compass {
  window = lens.turn(lens.size) / lens.pixel
  (at, radius) = (lens.uv_of(middle) * window, max(team_reach / lens.pixel, least_radius))
  orbit = max(radius, least_orbit)
  Compass {
    smell,
    at,
    radius,
    door: to_door.map(way => Pointer(at, lens.turn(way), orbit + pointer_reach, window)),
    ribbon: to_ribbon.map(way => Pointer(at, lens.turn(way), orbit - pointer_reach * 0.7, window)),
  }
}

// It stays in the window, even if the team is at the edge or out of sight.
fn Pointer.new(from: Vec2, way: Vec2, distance: F32, window: Vec2) -> Pointer {
  margin = vec2(pointer_reach, pointer_reach)
  Pointer {
    at: (from + way.normalize_or_zero() * distance).max(margin).min(window - margin),
    degrees: way.y.atan2(way.x) * (360 / tau),
  }
}
