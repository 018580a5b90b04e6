import shading { vec2 }
import ./country { Country }

// A plume that has been leaking from the middle of the village for this many seconds.
fn plume_after(seconds: Int, kitchen: Kitchen) -> Plume {
  wind = Wind(1, Country(1))
  var plume = Plume(1)
  for tick in 0..seconds * ticks.per_second {
    plume.drift(wind)
    plume.leak(vec2(200, 450), kitchen, wind, ticks.to_seconds(tick))
  }

  plume
}

// One old speck, which has gone straight from one place to another in the last tick.
pub fn lone_speck(from: Vec2, to: Vec2) -> Plume {
  var plume = Plume(1)
  velocity = (to - from) / ticks.seconds
  plume.specks.push(Speck { at: to, velocity, coil: Vec2.zero(), stray: 0, age: 5 })
  plume
}

test "specks stream downwind from the door, and more pots make more of them" {
  var kitchen = Kitchen()
  thin = plume_after(3, kitchen)
  expect thin.specks.count() == 3 * 137
  expect thin.specks.at(0).at.x > 330
  for team in 0..10 { kitchen.welcome(team) }
  expect plume_after(3, kitchen).specks.count() == 3 * 207
}

test "specks don't pile up for ever" {
  expect plume_after(40, Kitchen()).specks.count() <= 26 * 137
}

test "a nose catches a speck exactly when one touches it" {
  plume = plume_after(24, Kitchen())
  all = plume.specks.list()
  noses = List.filled_by(300, k => all[k * 10].at + direction(F32(k)) * F32(k % 7))
  caught = plume.sniff(noses).map(found => found is not none)
  expect caught == noses.map(nose => all.any(speck => (speck.at - nose).length() <= 1.7))
  expect caught.has(true) and caught.has(false)
}
