// The view once the snow has cleared. Every thread lies on the ice in its household's color, with
// a spark that runs along it to the door.
import gpu
import graphics { RenderPass }
import shading { Quad, Rgb, Rgba, Vec2, exp, mix, modulo, random }
import ../geometry { distance_to_line }
import ../rock { Rock }
import ../valley { Valley }
import ./islands { Spruce }
import ./lake
import ./scene { Scene }

// One piece of a thread. `count` goes up by one with each piece along it.
data Piece { from: Vec2, to: Vec2, color: Rgb, thrill: F32, count: F32 }

pub type Night { spruces: gpu.Buffer<Spruce>, threads: gpu.Buffer<Piece> }

pub fn Night.new(valley: Valley) -> Night {
  Night {
    spruces: gpu.Buffer.of(islands.plant_spruces(valley.land)),
    threads: gpu.Buffer.of(cut_up_threads(valley)),
  }
}

fn cut_up_threads(valley: Valley) -> List<Piece> {
  var pieces = List<Piece>()
  for household in valley.households {
    color = household.smell.color()
    for thread in household.threads {
      start = random(pieces.size) * 1000
      for k in 1..thread.points.size {
        (last, point) = (thread.points[k - 1], thread.points[k])
        pieces.push(Piece {
          from: last.at,
          to: point.at,
          color,
          thrill: point.thrill,
          count: start + F32(k),
        })
      }
    }
  }

  pieces
}

// The threads dim while one is chosen, which is drawn again over all of this.
pub fn Night.draw(
  self,
  edit pass: RenderPass,
  rocks: gpu.Buffer<Rock>,
  is_one_chosen: Bool,
  scene: Scene,
) {
  brightness: F32 = if is_one_chosen { 0.35 } else { 1 }
  pass.fill(pixel => lake.color_at(scene.place(pixel), scene))
  pass.draw_quads(
    @threads,
    :add,
    piece => scene.lens.show(Quad.stroke(piece.from, piece.to, 0.3 + scene.lens.pixel)),
    (pixel, piece) => piece.color_at(scene.place(pixel), pixel.uv.x, brightness, scene),
  )
  pass.draw_quads(
    rocks,
    :alpha,
    rock => scene.lens.show(Quad.square(rock.center, rock.reach() + 22)),
    (pixel, rock) => islands.rock_color(rock, scene.place(pixel), scene),
  )
  pass.draw_quads(
    @spruces,
    :alpha,
    tree => scene.lens.show(Quad.square(tree.at, tree.radius * 2.6)),
    (pixel, tree) => tree.color_at(scene.place(pixel), scene),
  )
}

fn Piece.color_at(self, at: Vec2, along: F32, brightness: F32, scene: Scene) -> Rgba {
  spark = exp(modulo(scene.time * 6 - @count - along, 220) / -2.5)
  line = scene.cover(distance_to_line(at, @from, @to) - 0.15 - scene.boldness())
  @color.with_alpha(line * brightness * (mix(0.022, 0.2, @thrill) + spark * 0.8))
}
