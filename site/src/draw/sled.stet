// A loaded sled and its driver, from above. Its parts are measured as a dog's are.
import shading { Quad, Rgb, Rgba, Vec2, abs, fract, vec2, white }
import ../geometry { distance_to_line }
import ./scene { Scene }

pub data Sled { at: Vec2, heading: Vec2, color: Rgb }

const half_size = vec2(7, 3.5)

pub fn Sled.quad(self) -> Quad {
  Quad { center: @at, across: @heading * half_size.x, down: @heading.perpendicular() * half_size.y }
}

pub fn Sled.color_at(self, uv: Vec2, scene: Scene) -> Rgba {
  at = vec2(uv.x * 2 - 1, abs(uv.y * 2 - 1)) * half_size
  runners = distance_to_line(at, vec2(-5.2, 1.3), vec2(2, 1.3)) - 0.13
  bow = max(abs((at - vec2(2, 0)).length() - 1.3) - 0.13, 2 - at.x)
  load = distance_to_line(at, vec2(-1.3, 0), vec2(1.5, 0)) - 1.08
  shoulders = distance_to_line(at, vec2(-3.7, 0), vec2(-3.7, 0.65)) - 0.58
  arms = distance_to_line(at, vec2(-3.6, 0.95), vec2(-2.4, 1)) - 0.25
  hood = (at - vec2(-3.5, 0)).length() - 0.55
  outline = min(min(runners, bow), min(load, min(shoulders, arms)))

  lashings = scene.cover(abs(fract((at.x + at.y * 0.6) / 1.2) - 0.5) - 0.06)
  canvas = @color.mix(white, 0.12 + lashings * 0.5)
  detailed =
    (@color * 0.5).mix(canvas, scene.cover(load)).mix(white * 0.9, scene.cover(abs(hood) - 0.13))
  @color.mix(detailed, scene.closeness()).with_alpha(scene.cover(outline - scene.boldness() * 2))
}
