// Plain lines, for harnesses and threads.
import gpu
import graphics { RenderPass }
import shading { Quad, Rgba, Vec2 }
import ../geometry { distance_to_line }
import ./scene { Scene }

pub data Stroke { from: Vec2, to: Vec2, radius: F32, color: Rgba }

pub fn draw(edit pass: RenderPass, strokes: gpu.Buffer<Stroke>, scene: Scene) {
  pass.draw_quads(
    strokes,
    :alpha,
    stroke => scene.lens.show(
      Quad.stroke(stroke.from, stroke.to, stroke.radius + scene.lens.pixel)
    ),
    (pixel, stroke) => {
      outside = distance_to_line(scene.place(pixel), stroke.from, stroke.to) - stroke.radius
      stroke.color.rgb().with_alpha(stroke.color.a * scene.cover(outside))
    },
  )
}
