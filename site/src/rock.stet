// A ridge or a boulder. The wind, the dogs and the picture all take its outline from here.
import shading { Vec2, clamp, sin, vec2 }

// A ridge's crest winds for `half_length` each way along `axis`. A boulder is a very short ridge.
pub data Rock { center: Vec2, axis: Vec2, half_length: F32, radius: F32, phase: F32 }

// About how far a place is from the rock's foot. It's negative on the rock.
pub fn Rock.distance(self, at: Vec2) -> F32 {
  (along, across) = ((at - @center).dot(@axis), @axis.cross(at - @center))
  on_crest = clamp(along, -@half_length, @half_length)
  bend = sin(on_crest * 0.04 + @phase) * @half_length * 0.12
  taper = 1 - 0.45 * (on_crest / (@half_length + @radius)).powi(2)
  lumps = 1 + 0.1 * sin(along * 0.17 + @phase * 3) * sin(across * 0.13 + @phase)
  vec2(along - on_crest, across - bend).length() - @radius * taper * lumps
}

// The way that leads straight away from the rock.
pub fn Rock.outward(self, at: Vec2) -> Vec2 {
  rise = vec2(@distance(at + vec2(1, 0)), @distance(at + vec2(0, 1))) - @distance(at)
  rise.normalize_or_zero()
}

// No part of the rock is farther than this from its center.
pub fn Rock.reach(self) -> F32 { @half_length * 1.02 + @radius * 1.1 }

pub fn Rock.covers(self, at: Vec2) -> Bool {
  // Most places are too far off to be worth measuring.
  @center.x - @reach() <= at.x <= @center.x + @reach()
    and (at.y - @center.y).abs() <= @reach()
    and @distance(at) <= 0
}
