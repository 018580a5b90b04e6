import ./mind { Mind }
import ./team { Senses }

// A team that has run for a while toward `heading`, feeling no slope, so that nothing but the last
// check is between its leader and whatever is in the way.
fn charge(land: Country, from: Vec2, heading: Vec2) -> Team {
  var runner = Team(Mind(:steady, :left, 1000), from, heading)
  (air, level) = (heading.perpendicular() * -70, Vec2.zero())
  for _ in 0..60 {
    runner.run(Senses { whiff: none, air, slope: level, bank: level })
    keep_clear(edit runner, land)
  }

  runner
}

test "a leader that can't feel the ground is still stopped by a rock, a wall or a shut door" {
  land = Country(1)
  (rock, lodge) = (land.rocks[7], land.lodge(:salmon))
  heading = shading.direction(F32(each(0..4)) * 1.5708)
  at_rock = charge(land, rock.center - heading * 30, heading).joints[0]
  expect 0 < rock.distance(at_rock) < 1.5 and (at_rock - rock.center).dot(heading) < 0
  at_wall = charge(land, lodge - heading * 30, heading).joints[0]
  expect 15 <= (at_wall - lodge).length() < 16 and (at_wall - lodge).dot(heading) < 0
}
