// The smells. Each speck is a short streak of ink, over a wash of the same color that makes a
// ribbon of them read as one thing.
import gpu
import graphics { Frame, RenderPass, Texture }
import shading { Quad, Vec2, Vec4, mix, smoothstep, transparent, vec2 }
import ../field
import ../household { Household }
import ../plume
import ../smell { Smell }
import ../specks { Speck }
import ../vividness { Vividness }
import ./scene { Scene }

pub type Ribbon { pub readonly smell: Smell, numbers: gpu.Buffer<F32>, count: Size }

// `offset` runs from -1 to 1 each way across a speck's quad.
data Dab { offset: Vec2, opacity: F32 }

pub fn Ribbon.new(household: Household) -> Ribbon {
  packed = household.plume.specks
  Ribbon { smell: household.smell, numbers: gpu.Buffer.of(packed.numbers), count: packed.count() }
}

// The wash is blurry anyway, so it's drawn small.
pub fn render_wash(
  edit frame: Frame,
  ribbons: [Ribbon],
  vividness: Vividness,
  scene: Scene,
) -> Texture {
  (width, height) = (frame.width.ceil_div(4), frame.height.ceil_div(4))
  frame.render_to_texture(width, height, transparent, (edit pass) => {
    for ribbon in ribbons {
      ribbon.draw_wash(edit pass, vividness.of(ribbon.smell), scene)
    }
  })
}

fn Ribbon.draw_wash(self, edit pass: RenderPass, vividness: F32, scene: Scene) {
  (color, radius) = (@smell.color(), 2 + scene.lens.pixel.sqrt() * 3)
  pass.draw(
    :triangle_strip,
    4,
    @count,
    :alpha,
    (corner, position) => {
      speck = specks.unpack(@numbers.items(), position)
      blot = Quad.square(place(speck, scene), radius + speck.age.sqrt() * 2.5)
      dab(blot, corner, strength(speck, scene) * vividness * 0.09 / (1 + speck.age * 0.2), scene)
    },
    (_, ink, _) => color.with_alpha(smoothstep(1, 0, ink.offset.length()) * ink.opacity),
  )
}

pub fn Ribbon.draw(self, edit pass: RenderPass, vividness: F32, scene: Scene) {
  (color, radius) = (@smell.color(), scene.lens.pixel * 0.8 + 0.22)
  pass.draw(
    :triangle_strip,
    4,
    @count,
    :alpha,
    (corner, position) => {
      speck = specks.unpack(@numbers.items(), position)
      at = place(speck, scene)
      streak = Quad.stroke(at - speck.velocity * (radius * 0.025), at, radius)
      dab(streak, corner, strength(speck, scene) * vividness, scene)
    },
    (_, ink, _) => color.with_alpha(smoothstep(1, 0.5, ink.offset.length()) * ink.opacity),
  )
}

// One of a quad's four corners, as the GPU has to be given it.
fn dab(quad: Quad, corner: Size, opacity: F32, scene: Scene) -> (Vec4, Dab) {
  offset = vec2(F32(corner % 2), F32(corner / 2)) * 2 - 1
  at = quad.center + quad.across * offset.x + quad.down * offset.y
  (scene.lens.camera().project(scene.lens.turn(at)), Dab { offset, opacity })
}

fn place(speck: Speck, scene: Scene) -> Vec2 {
  speck.at - speck.velocity * min(scene.lag, speck.age)
}

// A speck fades before it's forgotten, so that none blinks out. Once the wind has dropped, the
// smells rise out of sight close to home.
fn strength(speck: Speck, scene: Scene) -> F32 {
  in_gale = smoothstep(plume.lifetime, plume.lifetime - 4, speck.age)
  in_calm = smoothstep(14, 0, speck.age).powi(2) * 0.035
  mix(in_gale, in_calm, scene.clearness(speck.at)) * smoothstep(200, 0, speck.at.x - field.width)
}
