// The smells. Each speck is a short streak of ink, over a wash of the same color that makes a
// ribbon of them read as one thing.
import gpu
import graphics { Frame, RenderPass, Texture }
import shading { Quad, Vec2, mix, smoothstep, transparent }
import ../field
import ../household { Household }
import ../plume { Speck }
import ../smell { Smell }
import ./scene { Scene }

pub type Ribbon { smell: Smell, specks: gpu.Buffer<Speck> }

pub fn Ribbon.new(household: Household) -> Ribbon {
  Ribbon { smell: household.smell, specks: gpu.Buffer.of(household.plume.specks) }
}

// The wash is blurry anyway, so it's drawn small.
pub fn render_wash(
  edit frame: Frame,
  ribbons: [Ribbon],
  vividness: [F32],
  scene: Scene,
) -> Texture {
  radius = 2 + scene.lens.pixel.sqrt() * 3
  frame.render_to_texture(
    frame.width.ceil_div(4),
    frame.height.ceil_div(4),
    transparent,
    (edit pass) => {
      pass.camera = scene.lens.camera()
      for ribbon in ribbons {
        (color, ink) = (ribbon.smell.color(), vividness[Int(ribbon.smell)] * 0.09)
        pass.draw_quads(
          ribbon.specks,
          :alpha,
          speck => scene.lens.show(
            Quad.square(place(speck, scene), radius + speck.age.sqrt() * 2.5)
          ),
          (pixel, speck) => color.with_alpha(
            smoothstep(0.5, 0, (pixel.uv - 0.5).length()) * strength(speck, scene) * ink
              / (1 + speck.age * 0.2)
          ),
        )
      }
    },
  )
}

pub fn Ribbon.draw(self, edit pass: RenderPass, vividness: F32, scene: Scene) {
  (color, radius) = (@smell.color(), scene.lens.pixel * 0.8 + 0.22)
  pass.draw_quads(
    @specks,
    :alpha,
    speck => {
      at = place(speck, scene)
      scene.lens.show(Quad.stroke(at - speck.velocity * (radius * 0.025), at, radius))
    },
    (pixel, speck) => color.with_alpha(
      smoothstep(0.5, 0.25, (pixel.uv - 0.5).length()) * strength(speck, scene) * vividness
    ),
  )
}

fn place(speck: Speck, scene: Scene) -> Vec2 {
  speck.at - speck.velocity * min(scene.lag, speck.age)
}

// A speck fades before it's forgotten, so that none blinks out. Once the wind has dropped, the
// smells rise out of sight close to home.
fn strength(speck: Speck, scene: Scene) -> F32 {
  in_gale = smoothstep(plume.lifetime, plume.lifetime - 4, speck.age)
  in_calm = smoothstep(14, 0, speck.age).powi(2) * 0.035
  mix(in_gale, in_calm, scene.clearness(speck.at)) * smoothstep(200, 0, speck.at.x - field.width)
}
