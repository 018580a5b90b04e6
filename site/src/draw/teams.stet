// The teams. One that's lost is gray. When its leader catches a speck, a ring spreads from the
// nose, and the color runs back from dog to dog.
import gpu
import graphics { RenderPass }
import shading { Quad, Rgb, Vec2, abs, fract, saturate, smoothstep, srgb, white }
import ../team {
  Team, abreast, bow_joint, joint_count, leader_joint, middle_joint, muzzle, stern_joint,
}
import ../ticks
import ./dog { Dog }
import ./scene { Scene }
import ./sled { Sled }
import ./strokes { Stroke }

const lost_gray = srgb(0x8791a0)
const ring_seconds: F32 = 0.7

// A ring grows to `reach` and fades, as `spread` runs from 0 to 1.
pub data Ring { at: Vec2, color: Rgb, spread: F32, reach: F32 = 11 }

// The parts of all the teams in one frame, sorted so that each kind is one draw.
pub type Sketch {
  threads: List<Stroke> = [],
  lines: List<Stroke> = [],
  dogs: List<Dog> = [],
  sleds: List<Sled> = [],
  pub readonly rings: List<Ring> = [],
}

pub fn Sketch.new() -> Sketch { Sketch {} }

pub fn Sketch.add(edit self, team: Team, color: Rgb, scene: Scene) {
  joints = team.joints_at(scene.lag)
  @add_harness(team, joints, color, scene)
  @add_dogs(team, joints, color)
  @sleds.push(Sled {
    at: joints[bow_joint].mix(joints[stern_joint], 0.5),
    heading: (joints[bow_joint] - joints[stern_joint]).normalize_or_zero(),
    color: tint(team, color, F32(bow_joint)),
  })

  nose = joints[leader_joint] + team.heading * muzzle
  if team.since_found < ring_seconds {
    @rings.push(Ring {
      at: nose,
      color,
      spread: saturate((team.since_found + ticks.seconds - scene.lag) / ring_seconds),
    })
  } else if team.mind.is_singing() {
    sung = (F32(team.mind.run + 1) - scene.lag / ticks.seconds) / F32(team.mind.habit.pause)
    @rings.push(Ring { at: nose, color: lost_gray, spread: saturate(sung) })
  }
}

pub fn Sketch.add_thread(edit self, thread: [Stroke]) { @threads.extend(thread) }

pub fn Sketch.circle(edit self, team: Team, color: Rgb, scene: Scene) {
  at = team.joints_at(scene.lag)[middle_joint]
  for delay in [F32(0), 0.5] {
    @rings.push(Ring { at, color, spread: fract(scene.time * 0.4 + delay), reach: 34 })
  }
}

fn Sketch.add_harness(edit self, team: Team, joints: [Vec2], color: Rgb, scene: Scene) {
  // The snow that a team kicks up sets it off from the ribbon that it's running in.
  for k in 1..joint_count {
    @lines.push(Stroke {
      from: joints[k - 1],
      to: joints[k],
      radius: 3.6,
      color: white.with_alpha(0.6 * (1 - scene.closeness())),
    })
  }

  for k in 1..=bow_joint {
    @lines.push(Stroke {
      from: joints[k - 1],
      to: joints[k],
      radius: 0.13,
      color: tint(team, color, F32(k) - 0.5).opaque(),
    })
  }
}

fn Sketch.add_dogs(edit self, team: Team, joints: [Vec2], color: Rgb) {
  stride = team.paces_run * 0.9
  @dogs.push(Dog {
    at: joints[leader_joint],
    heading: team.heading,
    coat: tint(team, color, 0),
    stride,
    tail: news(team, 0),
  })

  for rank in 1..=2 {
    heading = (joints[rank - 1] - joints[rank]).normalize_or_zero()
    (coat, tail) = (tint(team, color, F32(rank)), news(team, F32(rank)))
    for side in [F32(-1), 1] {
      at = joints[rank] + abreast(joints[rank - 1], joints[rank]) * side
      @dogs.push(Dog { at, heading, coat, stride: stride + F32(rank) * 2 + side, tail })
      @lines.push(Stroke {
        from: at,
        to: joints[rank].mix(joints[rank + 1], 0.6),
        radius: 0.07,
        color: coat.opaque(),
      })
    }
  }
}

// How far the news of a whiff has reached this many places behind the leader, from 0 to 1.
fn news(team: Team, rank: F32) -> F32 { smoothstep(rank, rank + 1, team.thrill * 4) }

fn tint(team: Team, color: Rgb, rank: F32) -> Rgb { lost_gray.mix(color * 0.72, news(team, rank)) }

pub fn Sketch.draw(self, edit pass: RenderPass, scene: Scene) {
  strokes.draw(edit pass, gpu.Buffer.of(@threads), scene)
  strokes.draw(edit pass, gpu.Buffer.of(@lines), scene)
  pass.draw_quads(
    gpu.Buffer.of(@sleds),
    :alpha,
    sled => scene.lens.show(sled.quad()),
    (pixel, sled) => sled.color_at(pixel.uv, scene),
  )
  pass.draw_quads(
    gpu.Buffer.of(@dogs),
    :alpha,
    dog => scene.lens.show(dog.quad()),
    (pixel, dog) => dog.color_at(pixel.uv, scene),
  )
  pass.draw_quads(
    gpu.Buffer.of(@rings),
    :alpha,
    ring => scene.lens.show(Quad.square(ring.at, ring.reach + 3)),
    (pixel, ring) => {
      outside =
        abs((scene.place(pixel) - ring.at).length() - ring.spread.sqrt() * ring.reach) - 0.22
      ring.color.with_alpha(scene.cover(outside - scene.boldness()) * (1 - ring.spread.powi(2)))
    },
  )
}
