// The lodges, which are round and roofed with snow. Their pots show through the smoke hole, light
// falls from the door when it opens, and the dogs that are home sleep in the yard.
import gpu
import graphics { RenderPass }
import shading { Quad, Rgb, Rgba, Vec2, abs, direction, noise, sin, smoothstep, srgb, vec2, white }
import ../country { doorpost, lodge_radius }
import ../geometry { distance_to_line }
import ../household { Household }
import ../valley { Valley }
import ./lake { moonlit_snow, shaded_snow }
import ./scene { Scene }

const roof_shade = srgb(0xd3dae3)
const smoke_hole: F32 = 6.5

// Turning by this much each time packs things evenly round a point.
const golden_angle: F32 = 2.39996

// `door` runs from 0 when it's shut to 1 when it's wide open.
data Lodge { at: Vec2, color: Rgb, door: F32 }
data Pot { at: Vec2, color: Rgb }
data Sleeper { at: Vec2, facing: Vec2, color: Rgb }

pub type Village { lodges: List<Lodge> = [], pots: List<Pot> = [], sleepers: List<Sleeper> = [] }

pub fn Village.new(valley: Valley, scene: Scene) -> Village {
  var village = Village {}
  for household in valley.households {
    village.add(household, valley.land.lodge(household.smell), scene)
  }

  village
}

fn Village.add(edit self, household: Household, at: Vec2, scene: Scene) {
  color = household.smell.color()
  door = max(household.door_openness(scene.time), scene.calm * 0.6)
  @lodges.push(Lodge { at, color, door })
  for k in 0..household.kitchen.pots {
    @pots.push(Pot { at: at + direction(F32(k) * golden_angle) * (F32(k).sqrt() * 0.92), color })
  }

  // Each leader curls up by the wall, in three rows that leave the doorway clear.
  for k in 0..household.kitchen.pots - 1 {
    outward = direction(0.85 + F32(k * 5 % 12) * 0.4 + F32(k / 12 % 2) * 0.2)
    bed = at + outward * (lodge_radius + 3.5 + F32(k / 12) * 3.8)
    @sleepers.push(Sleeper { at: bed, facing: direction(F32(k) * golden_angle), color })
  }
}

// The teams run over the yards, and in under the roofs.
pub fn Village.draw_yards(self, edit pass: RenderPass, scene: Scene) {
  pass.draw_quads(
    gpu.Buffer.of(@lodges),
    :alpha,
    lodge => scene.lens.show(Quad.square(lodge.at, 70)),
    (pixel, lodge) => lodge.lamplight(scene.place(pixel) - lodge.at),
  )
  pass.draw_quads(
    gpu.Buffer.of(@sleepers),
    :alpha,
    dog => scene.lens.show(Quad.square(dog.at, 3.5)),
    (pixel, dog) => dog.color_at((scene.place(pixel) - dog.at).rotate(dog.facing), scene),
  )
}

pub fn Village.draw_roofs(self, edit pass: RenderPass, scene: Scene) {
  pass.draw_quads(
    gpu.Buffer.of(@lodges),
    :alpha,
    lodge => scene.lens.show(Quad.square(lodge.at, lodge_radius + 8)),
    (pixel, lodge) => lodge.roof(scene.place(pixel) - lodge.at, scene),
  )
  pass.draw_quads(
    gpu.Buffer.of(@pots),
    :alpha,
    pot => scene.lens.show(Quad.square(pot.at, 2.5)),
    (pixel, pot) => pot.color_at((scene.place(pixel) - pot.at).length(), scene),
  )
}

fn Lodge.lamplight(self, at: Vec2) -> Rgba {
  beam = smoothstep(1.5, -1.5, abs(at.y) - at.x * 0.42 + 2) * smoothstep(68, 12, at.length())
  halo = smoothstep(40, 8, at.length())
  @color.with_alpha(max(beam * @door * 0.7, halo * (0.07 + @door * 0.7)))
}

fn Lodge.roof(self, at: Vec2, scene: Scene) -> Rgba {
  (out, ribs) = (at.length(), sin(at.y.atan2(at.x + 0.001) * 14))
  shade = smoothstep(-10, 16, at.x * 0.6 + at.y * 0.8) + ribs * 0.1 + noise(at * 0.6) * 0.2
  hearth = @color.mix(white, 0.6).mix(roof_shade * 0.7, smoothstep(-1, 0, out - smoke_hole))
  by_night = moonlit_snow.mix(shaded_snow, shade * 0.7)
  snow = white.mix(roof_shade, max(shade, 0)).mix(by_night, scene.clearness(@at))
  roof = snow.mix(hearth, scene.cover(out - smoke_hole))

  // The door has two leaves, which swing outward.
  hinge = vec2(lodge_radius, doorpost.y)
  edge = hinge + direction(@door * 2 - 1.57) * doorpost.y
  leaves = distance_to_line(vec2(at.x, abs(at.y)), hinge, edge) - 0.6
  roof.mix(@color * 0.6, scene.cover(leaves))
    .with_alpha(scene.cover(min(out - lodge_radius - ribs * 0.2, leaves)))
}

fn Pot.color_at(self, out: F32, scene: Scene) -> Rgba {
  simmer = 0.85 + sin(scene.time * 5 + @at.x * 9 - out * 9) * 0.15
  (@color * (simmer - smoothstep(0.4, 0.6, out) * 0.3)).with_alpha(
    scene.cover(out - 0.68 - scene.boldness())
  )
}

// A sleeping dog is a ball that breathes, with its tail over its nose.
fn Sleeper.color_at(self, at: Vec2, scene: Scene) -> Rgba {
  body = at.length() - 1.45 - sin(scene.time * 1.8 + @at.y) * 0.06 - scene.boldness()
  head = distance_to_line(at, vec2(0.9, -0.55), vec2(0.95, 0.1)) - 0.5 + at.y * 0.25
  ears = (vec2(abs(at.x - 0.9), at.y) - vec2(0.42, -1.1)).length() - 0.24
  tail = scene.cover(abs(at.length() - 1.15) - 0.3) * smoothstep(0, 0.8, at.y + at.x * 0.3)
  coat = (@color * 0.72).mix(white, tail * 0.55).mix(@color * 0.35, scene.cover(min(head, ears)))
  (@color * 0.72)
    .mix(coat, scene.closeness())
    .mix(white, scene.clearness(@at) * 0.3)
    .with_alpha(scene.cover(min(body, min(head, ears))))
}
