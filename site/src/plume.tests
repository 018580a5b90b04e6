import shading { vec2 }
import ./country { Country }

// A plume that has been leaking from the middle of the village for this many seconds.
fn plume_after(seconds: Int, kitchen: Kitchen) -> Plume {
  wind = Wind(1, Country(1))
  var plume = Plume(1)
  for tick in 0..seconds * ticks.per_second {
    plume.drift(wind)
    plume.leak(vec2(200, 450), kitchen, wind, ticks.to_seconds(tick))
  }

  plume
}

// One old speck, which has gone straight from one place to another in the last tick.
pub fn lone_speck(from: Vec2, to: Vec2) -> Plume {
  var plume = Plume(1)
  velocity = (to - from) / ticks.seconds
  plume.specks.push(Speck { at: to, velocity, coil: Vec2.zero(), stray: 0, age: 5 })
  plume
}

// A plain model of smelling. If a speck has come within 1.7 paces of a nose in its last tick, this
// gives the way from the nose to where it was nearest.
pub fn brush(speck: Speck, nose: Vec2) -> Vec2? {
  end = speck.at - nose
  if end.x.abs() > 50 or end.y.abs() > 50 { return none }
  path = speck.velocity * min(speck.age, 0.05)
  (start, across) = (end - path, path.normalize_or_zero().perpendicular())
  nearest = if end.dot(path) <= 0 {
    end
  } else if start.dot(path) >= 0 {
    start
  } else {
    across * end.dot(across)
  }

  if nearest.length() <= 1.7 { nearest } else { none }
}

test "specks stream downwind from the door, and more pots make more of them" {
  var kitchen = Kitchen()
  thin = plume_after(3, kitchen)
  expect thin.specks.count() == 3 * 137
  expect thin.specks.at(0).at.x > 330
  for team in 0..10 { kitchen.welcome(team) }
  expect plume_after(3, kitchen).specks.count() == 3 * 207
}

test "specks don't pile up for ever" {
  expect plume_after(40, Kitchen()).specks.count() <= 26 * 137
}

test "a nose catches a speck exactly when one touches it" {
  plume = plume_after(24, Kitchen())
  all = plume.specks.list()
  noses = List.filled_by(300, k => all[k * 10].at + direction(F32(k)) * F32(k % 7))
  caught = plume.sniff(noses).map(found => found is not none)
  expect caught == noses.map(nose => all.any(speck => brush(speck, nose) is not none))
  expect caught.has(true) and caught.has(false)
}

// The claims take a speck's path from its velocity and its age.
test "a speck's path begins where it ended the last tick, or else at its door" {
  (wind, door) = (Wind(1, Country(1)), vec2(200, 450))
  var plume = plume_after(8, Kitchen())
  before = plume.specks.list()
  plume.drift(wind)
  plume.leak(door, Kitchen(), wind, 8)
  expect plume.specks.count() > before.size
  for position, speck in plume.specks.list() {
    start = speck.at - speck.velocity * min(speck.age, ticks.seconds)
    expect (start - (before.get(position)?.at else door)).length() < 0.001
  }
}

test "a new speck isn't smelled behind its door" {
  var plume = Plume(1)
  plume.leak(vec2(200, 450), Kitchen(), Wind(1, Country(1)), 0)
  upwind = plume.specks.at(0).velocity.normalize_or_zero() * -1
  caught = plume.sniff([F32(1.6), 1.8].map(paces => vec2(200, 450) + upwind * paces))
  expect caught.map(found => found is not none) == [true, false]
}

// This walks along the path, so it takes no formula for the nearest place on trust.
test "a speck is smelled anywhere along its path, whichever way and however fast it flies" (
  seed: u16,
) {
  dice = Int(seed) * 1000
  from = vec2(20 + random(dice) * 1560, 450)
  to = from + direction(random(dice + 1) * tau) * [F32(0), 0.5, 3.7, 15][Int(seed) % 4]
  noses = List.filled_by(100, k => {
    roll = dice + 2 + k * 3
    from.mix(to, random(roll)) + direction(random(roll + 1) * tau) * (random(roll + 2) * 3.4)
  })

  path = List.filled_by(1001, k => from.mix(to, F32(k) / 1000))
  for k, caught in lone_speck(from, to).sniff(noses) {
    nearest = path.map(at => (at - noses[k]).length()).min() else panic("the path has places")
    expect if caught is none { nearest > 1.699 } else { nearest < 1.71 }
  }
}
