// The blowing snow. It rides the same wind as the smells, but nothing depends on it, so it's moved
// on the GPU. The rocks show only as the places where there isn't any.
import gpu
import graphics { RenderPass }
import shading { Quad, Vec2, mix, noise, random, sin, smoothstep, srgb, vec2, white }
import ../field
import ../rock { Rock }
import ../wind { Wind, gale }
import ./lake
import ./scene { Scene }

const flake_count = 30_000
const bare_ground = srgb(0xcfd6df)
const thin_snow = srgb(0xe4e9ef)
const shaded_flake = srgb(0xb9c3d0)

// A flake is shown while `life` falls from 1 to 0, and then starts again somewhere else in view.
// `size` runs from 0 to 1.
data Flake { at: Vec2, velocity: Vec2, life: F32, size: F32 }

pub type Blizzard { flakes: gpu.Buffer<Flake>, air: gpu.Buffer<Vec2>, frame: Int = 0 }

pub fn Blizzard.new(wind: Wind) -> Blizzard {
  flakes = List.filled_by(flake_count, k => Flake {
    at: vec2(random(k * 4) * field.width, random(k * 4 + 1) * field.height),
    velocity: vec2(gale, 0),
    life: random(k * 4 + 2),
    size: random(k * 4 + 3),
  })

  Blizzard { flakes: gpu.Buffer.of(flakes), air: gpu.Buffer.of(wind.velocities) }
}

pub fn Blizzard.follow(edit self, wind: Wind) { @air = gpu.Buffer.of(wind.velocities) }

pub fn Blizzard.blow(edit self, seconds: F32, scene: Scene) {
  @frame += 1
  dice = @frame * flake_count * 2
  @flakes.each((k, edit flake) => {
    flake.life -= seconds * (0.5 + flake.size * 0.4)
    if flake.life < 0 {
      uv = vec2(random(dice +% k), random(dice +% k +% flake_count))
      flake.at = scene.lens.place_at(uv * 1.1 - 0.05) - vec2(random(k) * gale, 0)
      flake.life += 1
    }

    flake.velocity = field.sample(@air.items(), flake.at) * (1.1 + flake.size * 0.7)
    flake.at += flake.velocity * seconds
  })
}

// Most flakes are fine streaks, and a few are broad wisps. None shows where the air is still.
pub fn Blizzard.draw(self, edit pass: RenderPass, scene: Scene) {
  pass.draw_quads(
    @flakes,
    :alpha,
    flake => {
      radius = scene.lens.pixel.sqrt() * (0.7 + flake.size * 0.7 + flake.wispiness() * 6)
      tail = flake.velocity * (radius * 0.045)
      scene.lens.show(Quad.stroke(flake.at - tail, flake.at + tail, radius))
    },
    (pixel, flake) => {
      shape = smoothstep(0.5, 0.1, (pixel.uv - 0.5).length())
      presence = sin(flake.life * 3.14) * smoothstep(22, 60, flake.velocity.length())

      // From close up, too many gray flakes would be taken for specks.
      color = if flake.size < mix(0.25, 0.06, scene.closeness()) { shaded_flake } else { white }
      color.with_alpha(
        shape * presence * mix(0.8, 0.25, flake.wispiness())
          * mix(1, 0.1, smoothstep(0, 0.5, scene.calm))
      )
    },
  )
}

fn Flake.wispiness(self) -> F32 { smoothstep(0.93, 1, @size) }

// The sheets of snow that hide the ground.
pub fn draw_whiteout(edit pass: RenderPass, rocks: gpu.Buffer<Rock>, scene: Scene) {
  pass.fill_with_alpha(:alpha, pixel => {
    at = scene.place(pixel)
    snow = thin_snow.mix(white, smoothstep(0.15, 0.8, sheets(at, scene.time)))
    snow.mix(lake.moonlit_snow, scene.clearness(at)).with_alpha(thickness(at, scene))
  })

  pass.draw_quads(
    rocks,
    :alpha,
    rock => scene.lens.show(Quad.square(rock.center, rock.reach() + 40)),
    (pixel, rock) => bare_ground.with_alpha(
      gap(rock, scene.place(pixel), scene.time) * thickness(scene.place(pixel), scene)
    ),
  )
}

// A little white hides a lot of night, so the snow has to thin quickly for the fade to look even.
fn thickness(at: Vec2, scene: Scene) -> F32 { (1 - scene.clearness(at)).powi(2) }

// The gap is sharp where the snow parts, and frays out in the rock's lee.
fn gap(rock: Rock, at: Vec2, time: F32) -> F32 {
  fray = sheets(at * 2.5, time * 2.5)
  lee = smoothstep(10, -14, rock.distance(at - vec2(fray * 30, 0)))
  max(smoothstep(4, -5, rock.distance(at) + fray * 6 - 3) * (1.1 - fray * 0.4), lee * 0.55)
}

fn sheets(at: Vec2, time: F32) -> F32 {
  broad = noise(vec2((at.x - time * gale * 1.1) / 330, at.y / 110))
  medium = noise(vec2((at.x - time * gale * 1.5) / 130, at.y / 24 + broad * 2))
  fine = noise(vec2((at.x - time * gale * 1.9) / 45, at.y / 5 + broad * 9))
  broad * 0.55 + medium * 0.3 + fine * 0.15
}
