// A team's thread, which is colored where it had the scent. By day only its fresh end shows.
import shading { Rgb, mix, srgb, white }
import ../team { Team, stern_joint }
import ../thread { Thread }
import ./scene { Scene }
import ./strokes { Stroke }

const rut = srgb(0x9aa5b4)
const edging = srgb(0x070d24)

// The last `length` points of a thread, fading as the snow fills them in.
pub fn fresh(thread: Thread, team: Team, color: Rgb, length: Int, scene: Scene) -> List<Stroke> {
  var lines = List<Stroke>()
  var ahead = team.joints_at(scene.lag)[stern_joint]
  for age in 0..min(length, thread.points.size) {
    point = thread.points[thread.points.size - 1 - age]
    opacity = (1 - F32(age) / F32(length)) * mix(0.7, 1, point.thrill)
    radius = 0.2 + scene.boldness() * mix(1, 2.6, point.thrill)
    lines.push(Stroke {
      from: ahead,
      to: point.at,
      radius,
      color: rut.mix(color, point.thrill).with_alpha(opacity),
    })

    ahead = point.at
  }

  lines
}

// The whole of a chosen team's thread, which is thin and white where it was lost. It has a dark
// edge, so that it shows before the snow has cleared too.
pub fn chosen(thread: Thread, color: Rgb, scene: Scene) -> List<Stroke> {
  var edges = List<Stroke>(), lines = List<Stroke>()
  for k in 1..thread.points.size {
    (from, to) = (thread.points[k - 1].at, thread.points[k].at)
    (pixels, ink) = if thread.points[k].thrill < 0.5 {
      (F32(0.9), white)
    } else {
      (F32(2.4), color.mix(white, 0.08))
    }

    radius = pixels * scene.lens.pixel
    edges.push(Stroke { from, to, radius: radius + scene.lens.pixel, color: edging.opaque() })
    lines.push(Stroke { from, to, radius, color: ink.opaque() })
  }

  edges + lines
}
