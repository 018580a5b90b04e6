// A running dog, from above. Its parts are measured in paces from its middle, with x forward.
import shading { Quad, Rgb, Rgba, Vec2, abs, mix, sign, sin, smoothstep, vec2, white }
import ../geometry { distance_to_line }
import ./scene { Scene }

// `stride` is the angle that the legs have reached in their cycle. `tail` is 0 when it trails, and
// 1 when it's up.
pub data Dog { at: Vec2, heading: Vec2, coat: Rgb, stride: F32, tail: F32 }

const half_size = vec2(4.5, 3)

pub fn Dog.quad(self) -> Quad {
  Quad { center: @at, across: @heading * half_size.x, down: @heading.perpendicular() * half_size.y }
}

pub fn Dog.color_at(self, uv: Vec2, scene: Scene) -> Rgba {
  at = (uv * 2 - 1) * half_size
  (trunk, tail) = (@distance_to_trunk(at), @distance_to_tail(at))
  ears = distance_to_line(vec2(at.x, abs(at.y)), vec2(1.45, 0.3), vec2(1.15, 0.52)) - 0.14
  outline = min(min(trunk, tail), min(ears, @distance_to_legs(at)))

  // The markings would only muddy a dog that's a few pixels long.
  saddle = smoothstep(0.45, 0.15, distance_to_line(at, vec2(-1, 0), vec2(0.6, 0)))
  nose = scene.cover((at - vec2(2.35, 0)).length() - 0.14)
  dark = max(saddle * 0.45, max(nose * 0.9, scene.cover(ears) * 0.6))
  pale = max(smoothstep(1.6, 2.1, at.x) * 0.55, scene.cover(tail + 0.12) * @tail * 0.6)
  marked = @coat.mix(white, pale) * (1 - dark)
  @coat.mix(marked, scene.closeness()).with_alpha(scene.cover(outline - scene.boldness()))
}

fn Dog.distance_to_trunk(self, at: Vec2) -> F32 {
  rump = vec2(-1.1 - sin(@stride) * 0.12, 0)
  body = distance_to_line(at, rump, vec2(0.6, 0)) - 0.54 - sin(at.x * 3.2) * 0.05
  head = (at - vec2(1.45, 0)).length() - 0.46
  muzzle = distance_to_line(at, vec2(1.6, 0), vec2(2.2, 0)) - 0.22
  min(body, min(head, muzzle))
}

fn Dog.distance_to_legs(self, at: Vec2) -> F32 {
  swing = sin(@stride + sign(at.y) * 0.5) * 0.75
  mirrored = vec2(at.x, abs(at.y))
  fore = distance_to_line(mirrored, vec2(0.5, 0.4), vec2(0.7 + swing, 0.64))
  hind = distance_to_line(mirrored, vec2(-1, 0.4), vec2(-1.3 - swing, 0.64))
  min(fore, hind) - 0.15
}

// A tail that's up is a thick plume, which curls over the back and wags.
fn Dog.distance_to_tail(self, at: Vec2) -> F32 {
  wag = sin(@stride * 0.8)
  bend = vec2(-2.3, wag * 0.05).mix(vec2(-2.05, wag * 0.5), @tail)
  tip = vec2(-2.9, wag * 0.15).mix(vec2(-1.45, wag * 1.15), @tail)
  min(distance_to_line(at, vec2(-1.5, 0), bend), distance_to_line(at, bend, tip))
    - mix(0.15, 0.33, @tail)
}
