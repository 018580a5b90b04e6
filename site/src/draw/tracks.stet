// The sleds' tracks, which are gray where a team was lost and colored where it had the scent.
import shading { Rgb, mix, srgb, white }
import ../team { Team }
import ../trail { Trail }
import ./scene { Scene }
import ./strokes { Stroke }

const rut = srgb(0x9aa5b4)
const edging = srgb(0x070d24)

// The last `length` marks of a trail, fading as the snow fills them in.
pub fn fresh(trail: Trail, team: Team, color: Rgb, length: Int, scene: Scene) -> List<Stroke> {
  var lines = List<Stroke>()
  var ahead = team.joints_at(scene.lag)[4]
  for age in 0..min(length, trail.marks.size) {
    mark = trail.marks[trail.marks.size - 1 - age]
    opacity = (1 - F32(age) / F32(length)) * mix(0.7, 1, mark.thrill)
    radius = 0.2 + scene.boldness() * mix(1, 2.6, mark.thrill)
    lines.push(Stroke {
      from: ahead,
      to: mark.at,
      radius,
      color: rut.mix(color, mark.thrill).with_alpha(opacity),
    })

    ahead = mark.at
  }

  lines
}

// The whole of a chosen team's trail, which is thin and white where it was lost. It has a dark
// edge, so that it shows before the snow has cleared too.
pub fn chosen(trail: Trail, color: Rgb, scene: Scene) -> List<Stroke> {
  var edges = List<Stroke>(), lines = List<Stroke>()
  for k in 1..trail.marks.size {
    (from, to) = (trail.marks[k - 1].at, trail.marks[k].at)
    (pixels, ink) = if trail.marks[k].thrill < 0.5 {
      (F32(0.9), white)
    } else {
      (F32(2.4), color.mix(white, 0.08))
    }

    radius = pixels * scene.lens.pixel
    edges.push(Stroke { from, to, radius: radius + scene.lens.pixel, color: edging.opaque() })
    lines.push(Stroke { from, to, radius, color: ink.opaque() })
  }

  edges + lines
}
