// The ridges and boulders by moonlight, and the spruces that grow round the lake.
import shading { Rgba, Vec2, black, noise, random, saturate, sin, smoothstep, srgb, vec2 }
import ../country { Country }
import ../field
import ../rock { Rock }
import ./lake { moonlit_snow, shaded_snow, toward_moon }
import ./scene { Scene }

const stone = srgb(0x1d2440)
const needles = srgb(0x0b2230)

pub fn rock_color(rock: Rock, at: Vec2, scene: Scene) -> Rgba {
  facing_moon = height(rock, at) - height(rock, at + toward_moon)
  snow = shaded_snow.mix(moonlit_snow, smoothstep(-0.7, 1.5, facing_moon))
  bare = smoothstep(0.62, 0.7, noise(at / 4) * 0.6 + noise(at / 1.3) * 0.25 - facing_moon * 0.16)
  solid = scene.cover(rock.distance(at))
  shadow = smoothstep(5, -5, rock.distance(at + toward_moon * (rock.radius * 0.5))) * 0.6
  black.mix(snow.mix(stone, bare), solid).with_alpha(max(solid, shadow))
}

fn height(rock: Rock, at: Vec2) -> F32 {
  noise(at / 9) * 5 + noise(at / 3) * 0.8 - rock.distance(at)
}

pub data Spruce { at: Vec2, radius: F32 }

// They stand along the crests of the ridges, and in woods set back from the shore and the village.
pub fn plant_spruces(land: Country) -> List<Spruce> {
  (size, margin) = (vec2(field.width, field.height), vec2(300, 300))
  seedlings = List.filled_by(14_000, k => Spruce {
    at: vec2(random(k * 3), random(k * 3 + 1)) * (size + margin * 2) - margin,
    radius: 3.5 + random(k * 3 + 2) * 4.5,
  })

  seedlings.filter(tree => is_forest(tree.at) or land.distance_to_rock(tree.at) < -11)
}

fn is_forest(at: Vec2) -> Bool {
  from_village = ((at - vec2(260, 450)) / vec2(200, 290)).length()
  room = smoothstep(10, 110, lake.paces_inland(at)) * smoothstep(0.95, 1.25, from_village)
  noise(at / 70) < room * 0.7
}

// From above, a spruce is a ragged star with snow on its moonward boughs, and a long shadow.
pub fn Spruce.color_at(self, place: Vec2, scene: Scene) -> Rgba {
  at = (place - @at) / @radius
  out = at.length() * (1.12 + sin(at.y.atan2(at.x + 0.001) * 9 + @at.x) * 0.14)
  snow = smoothstep(0.1, 0.9, sin(out * 14) * 0.4 + at.dot(toward_moon) + 0.15)
  solid = scene.cover((out - 1) * @radius)
  along = saturate(at.dot(toward_moon) / -2.6)
  shadow = smoothstep(0.15, -0.15, (at + toward_moon * (along * 2.6)).length() - 0.85 * (1 - along))
  (needles.mix(moonlit_snow, snow * 0.6) * solid).with_alpha(max(solid, shadow * 0.45))
}
