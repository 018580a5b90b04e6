// The sleds' tracks, which are gray where a team was lost and colored where it had the scent.
import shading { Rgb, mix, srgb }
import ../team { Team }
import ../trail { Trail }
import ./scene { Scene }
import ./strokes { Stroke }

const rut = srgb(0x9aa5b4)

// The last `length` marks of a trail, fading as the snow fills them in.
pub fn fresh(trail: Trail, team: Team, color: Rgb, length: Int, scene: Scene) -> List<Stroke> {
  var lines = List<Stroke>()
  var ahead = team.joints_at(scene.lag)[4]
  for age in 0..min(length, trail.marks.size) {
    mark = trail.marks[trail.marks.size - 1 - age]
    opacity = (1 - F32(age) / F32(length)) * mix(0.7, 1, mark.thrill)
    radius = 0.2 + scene.boldness() * mix(1, 2.6, mark.thrill)
    lines.push(Stroke {
      from: ahead,
      to: mark.at,
      radius,
      color: rut.mix(color, mark.thrill).with_alpha(opacity),
    })

    ahead = mark.at
  }

  lines
}
