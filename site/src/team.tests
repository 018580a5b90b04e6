import shading { vec2 }

const westerly = vec2(70, 0)
const nothing = Senses { whiff: none, air: westerly, slope: vec2(0, 0), bank: vec2(0, 0) }

// A team that's running south, which is to its left as it faces the west wind.
fn lost_team(at: Vec2 = vec2(0, 0), cast: mind.Cast = 200) -> Team {
  Team(Mind(:steady, :left, cast), at, vec2(0, 1))
}

test "the named joints lie in order behind the leader" {
  team = lost_team()
  behind = [leader_joint, middle_joint, bow_joint, stern_joint].map(k => team.joints[k].y / -link)
  expect behind.map(links => links.round()) == [0, 2, 3, 4]
  expect team.stern() == team.joints.last()
}

test "one speck swings a team upwind, and without another it goes back to casting" {
  var team = lost_team()
  team.run(Senses { ..nothing, whiff: Whiff { side: :right, age: 1.5 } })
  expect 0 < team.thrill < 0.1
  for _ in 0..30 { team.run(nothing) }
  expect team.heading.x < -0.95 and team.heading.y < 0 and team.thrill == 1
  for _ in 0..32 { team.run(nothing) }
  expect team.heading.y < -0.9 and team.thrill == 0
}

test "with no scent, a team zigzags across the wind" {
  var team = lost_team(cast: 60), turns = 0
  for _ in 0..400 {
    was_southward = team.heading.y > 0
    team.run(nothing)
    if (team.heading.y > 0) != was_southward { turns += 1 }
  }

  expect turns == 3 and team.thrill == 0
}

test "a team that's long lost gives ground to the wind" {
  var team = lost_team(cast: 1600)
  for _ in 0..200 { team.run(nothing) }
  expect team.nose().x > 25
}

test "teams in different places steer alike if they sense the same things" (whiffs: List<Side?>) {
  var near = lost_team(), far = lost_team(at: vec2(900, 300))
  for whiff in whiffs {
    for tick in 0..25 {
      senses = Senses {
        ..nothing,
        whiff: if tick == 0 { whiff.map(side => Whiff { side, age: 5 }) } else { none },
      }

      near.run(senses)
      far.run(senses)
      expect near.heading == far.heading
    }
  }
}

test "a speck to the south is on the left of a dog that faces west" {
  team = lost_team()
  expect team.side_of(team.nose() + vec2(0, 1), westerly) == :left
  expect team.side_of(team.nose() - vec2(0, 1), westerly) == :right
}

test "a team casts upwind after a stale whiff, and hangs back after a warm one" {
  age = each(F32(0.2), 15)
  var team = lost_team()
  team.run(Senses { ..nothing, whiff: Whiff { side: :left, age } })
  for _ in 0..400 { team.run(nothing) }
  expect if age > 1 { team.nose().x < -100 } else { team.nose().x > 0 }
}

test "a team turns back at the valley's side" {
  var team = lost_team()
  for _ in 0..40 { team.run(Senses { ..nothing, bank: vec2(0, -0.2) }) }
  expect team.heading.y < -0.9
}

test "no leader gains ground on a slope of 0.7, whichever way it wants to go" {
  (habit, side) = (each(mind.Habit.all), each(Side.all))
  slope = vec2(0, -1) * each(F32(0.7), 0.8, 1.2)
  for turn in 0..12 {
    var team = Team(Mind(habit, side, 60), vec2(0, 0), vec2(0, 1))
    for tick in 0..100 {
      whiff: Whiff? = if tick == 30 { Whiff { side, age: 5 } } else { none }
      climbed = team.joints[0].y
      team.run(Senses { ..nothing, whiff, air: direction(F32(turn) * 0.5236) * 70, slope })
      expect team.joints[0].y <= climbed
    }
  }
}

// Home is always to the west, so a leader with a compass would pass every test in a west wind.
test "a leader takes its bearings from the wind, whichever way that blows" {
  (habit, side, downwind) = (each(mind.Habit.all), each(Side.all), direction(F32(each(0..8)) * 0.8))
  across = downwind.perpendicular() * (if side == :left { 1 } else { -1 })
  gale = Senses { ..nothing, air: downwind * 70 }
  var team = Team(Mind(habit, side, 400), vec2(0, 0), downwind)
  for _ in 0..150 { team.run(gale) }
  expect team.heading.dot(across) > 0.999

  for _ in 0..30 { team.run(Senses { ..gale, whiff: Whiff { side, age: 1.5 } }) }
  expect team.heading.dot(downwind) < -0.97 and 0.18 < team.heading.dot(across) < 0.21

  for _ in 0..habit.memory + 18 { team.run(gale) }
  expect team.heading.dot(across) > 0.85
}
