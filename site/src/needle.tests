import shading { vec2 }
import ./specks { Speck }

const door = vec2(150, 450)
const north = vec2(0, -1)

fn specks_at(places: [Vec2]) -> Specks {
  var packed = Specks()
  for at in places {
    packed.push(Speck { at, velocity: vec2(74, 0), coil: Vec2.zero(), stray: 0, age: 1 })
  }

  packed
}

// A ribbon from west to east, which is about as thick as one pot makes it.
fn ribbon(y: F32) -> List<Vec2> {
  List.filled_by(2000, k => vec2(200 + F32(k) / 2, y + F32(k % 5) * 2 - 4))
}

test "it points to the nearest thick part, and not to the strays that are nearer" {
  nose = vec2(700, 450)
  strays = List.filled_by(60, k => nose + vec2(F32(k) * 4 - 120, 12))
  expect Needle(nose, specks_at(ribbon(310) + strays + ribbon(650)), door).way.dot(north) > 0.99
  expect Needle(nose, specks_at(ribbon(210) + strays + ribbon(650)), door).way.dot(north) < -0.99
  expect Needle(vec2(1590, 890), specks_at(ribbon(30)[..80]), door).way.dot(vec2(-0.847, -0.532))
    > 0.999
}

test "with nothing thick on the map, it points to the door" {
  places = each(List<Vec2>(), [vec2(700, 400)], ribbon(-30))
  expect Needle(vec2(700, 450), specks_at(places), door).way == vec2(-1, 0)
}

test "between two parts it keeps to one, and swings over once the other is clearly nearer" {
  specks = specks_at(ribbon(350) + ribbon(550))
  var needle = Needle(vec2(700, 440), specks, door)
  for k in 0..40 {
    needle.aim(vec2(700, if k % 2 == 0 { 457 } else { 443 }), specks, door)
    needle.swing(0.05)
    expect needle.way.dot(north) > 0.99
  }

  for _ in 0..40 {
    before = needle.way
    needle.aim(vec2(700, 470), specks, door)
    needle.swing(0.05)
    expect needle.way.dot(before) > 0.97
  }

  expect needle.way.dot(north) < -0.99
}

// The nearest speck on the map that has a dozen within 12 paces.
pub fn nearest_thick(nose: Vec2, specks: Specks) -> Vec2 {
  places = specks.list().map(speck => speck.at).filter(at => at.x < 1600 and 0 < at.y < 900)
  places
      .sorted_by(at => (at - nose).length())
      .first_where(at => { places.count(other => (other - at).length() < 12) >= 12 })
    else panic("a ribbon is thick somewhere")
}

test "in a real storm it's steady, and agrees with a plain search" {
  set_time_limit(4m)
  var valley = Valley(42), wavers = 0, samples = 0, errors = List<F32>()
  ids = valley.ids_out().filter(id => id.number < 3)
  var needles = List<Needle?>.filled(ids.size, none), ways = List.filled(ids.size, List<Vec2>())
  for tick in 1..=400 {
    valley.step()
    for k, id in ids {
      if valley.team(id).mind.is_on_scent() {
        (needles[k], ways[k]) = (none, [])
        continue
      }

      (nose, home) = (valley.team(id).nose(), valley.land.door(id.smell))
      specks = valley.households[Int(id.smell)].plume.specks
      var needle = needles[k] else Needle(nose, specks, home)
      needle.aim(nose, specks, home)
      needle.swing(0.05)
      needles[k] = needle
      if tick % 100 == 0 {
        errors.push(needle.way.dot((nearest_thick(nose, specks) - nose).normalize_or_zero()))
      }

      // To waver is to turn 20 degrees one way in a quarter of a second, and back in the next.
      if tick % 5 == 0 { ways[k].push(needle.way) }
      if tick % 5 == 0 and ways[k] is [.., first, second, third] {
        turns = [first.cross(second), second.cross(third)]
        samples += 1
        if turns.any(turn => turn > 0.34) and turns.any(turn => turn < -0.34) { wavers += 1 }
      }
    }
  }

  expect samples > 1000 and wavers == 0

  // Where two parts are about as near, the search may take the other. This is within 30 degrees.
  expect errors.size > 60 and errors.count(agreement => agreement > 0.866) * 10 >= errors.size * 9
}
