// What the snow was hiding: the teams have been crossing a frozen lake. The gale has swept it to
// black ice, which mirrors the stars, the moon and the northern lights.
import shading { Rgb, Vec2, abs, exp, floor, noise, random, rgb, sin, smoothstep, srgb, vec2 }
import ./scene { Scene }

pub const moonlit_snow = srgb(0x9db2dc)
pub const shaded_snow = srgb(0x34457c)
pub const toward_moon = vec2(-0.6, -0.8)
const black_ice = srgb(0x070d24)

pub fn color_at(at: Vec2, scene: Scene) -> Rgb {
  (lights, inland) = (aurora(at, scene.time), paces_inland(at))
  drifts = smoothstep(
    0.55,
    1.1,
    noise(at * vec2(0.006, 0.05)) * 0.6
      + noise(at * vec2(0.03, 0.3)) * 0.2
      + exp(inland / 45) * 0.5,
  )
  ice = black_ice + lights + sky(at, scene) + moonlit_snow * (cracks(at, scene) * 0.025)
  ice.mix(shaded_snow, drifts * 0.6).mix(shore(at, scene) + lights * 0.3, scene.cover(-inland))
}

// This is negative on the ice.
pub fn paces_inland(at: Vec2) -> F32 {
  from_middle = ((at - vec2(1060, 450)) / vec2(720, 405)).length()
  min((from_middle - 1) * 400, 200) + (noise(at / 170) - 0.5) * 90 + (noise(at / 37) - 0.5) * 18
}

fn shore(at: Vec2, scene: Scene) -> Rgb {
  facing_moon = dunes(at) - dunes(at + toward_moon * 3)
  snow = shaded_snow.mix(moonlit_snow, smoothstep(-1.6, 3.2, facing_moon)) * 0.55
  snow + moonlit_snow * twinkle(at, 9, scene) * 0.5
}

fn dunes(at: Vec2) -> F32 {
  slanted = at.rotate(vec2(0.97, 0.24))
  noise(slanted / vec2(190, 70)) * 20 + noise(slanted / vec2(48, 11) + noise(at / 60)) * 1.6
}

fn sky(at: Vec2, scene: Scene) -> Rgb {
  from_moon = (at - vec2(1390, 200)).length()
  moon = scene.cover(from_moon - 15) * (0.6 + noise(at / 6) * 0.35) + exp(from_moon / -30) * 0.2
  rgb(0.85, 0.9, 1) * (moon + twinkle(at, 17, scene))
}

// One point of light in each square of a grid, most of which are faint.
fn twinkle(at: Vec2, spacing: F32, scene: Scene) -> F32 {
  square = (at / spacing).map(floor)
  dice = (square.x * 3 + square.y * 3001).to_int_clamped(-9_000_000, 9_000_000)
  point = (square + vec2(random(dice), random(dice + 1)) * 0.7 + 0.15) * spacing
  brightness = random(dice + 2).powi(7) * (0.75 + sin(scene.time * 2 + point.x) * 0.25)
  scene.cover((at - point).length() - 0.2 - scene.boldness() * 2) * brightness
}

fn cracks(at: Vec2, scene: Scene) -> F32 {
  scene.cover(abs(noise(at / 150) + noise(at / 13) * 0.05 - 0.5) * 130 - 0.3)
}

// Each curtain has a sharp green hem, and rays that fade upward into violet.
fn aurora(at: Vec2, time: F32) -> Rgb {
  var light = rgb(0, 0, 0)
  for curtain in 0..3 {
    k = F32(curtain)
    fold = sin(at.x / 190 + time * 0.16 + k * 2.1) * 60 + sin(at.x / 67 - time * 0.23 + k) * 17
    above = 440 + k * 240 - at.x * 0.16 + fold - at.y
    along = at.x + above * 0.25 + fold
    rays =
      0.35 + noise(vec2(along / 9, time * 0.4 + k * 7)) * noise(vec2(along / 55 - time * 0.2, k))
    surge = smoothstep(0.1, 0.8, noise(vec2(at.x / 330 + time * 0.07, k * 5.5)))
    color = rgb(0.02, 0.5, 0.2).mix(rgb(0.3, 0.04, 0.55), smoothstep(10, 130, above))
    light += color * (smoothstep(-10, 10, above) * exp(max(above, 0) / -60) * rays * surge * 0.8)
  }

  light
}
