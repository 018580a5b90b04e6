import shading { direction }

// The salmon household, with its teams wherever a test wants them.
fn household_of(land: Country, team_for: fn(Int) -> Team) -> Household {
  Household { ..Household(1, :salmon, land), teams: List.filled_by(team_count, team_for) }
}

// The storm just after one full stroke.
fn bent_wind(seed: u32, land: Country, at: Vec2, angle: F32) -> Wind {
  var wind = Wind(seed, land)
  wind.bend(at, direction(angle) * 45)
  wind.blow_until(1)
  wind
}

// Of the first 3,000 countries, these have the boulders whose feet slope the least.
test "a stroke can't run a headlong leader up onto a boulder" {
  (seed, boulder, stroke, start, heading, side, cast) = each(
    (u32(2453), 25, F32(0.3927), vec2(1218, 419), F32(0.3927), Side.right, 108),
    (u32(1745), 25, F32(5.4978), vec2(1196, 205), F32(1.9635), Side.right, 20),
    (u32(2833), 26, F32(5.4978), vec2(1283, 776), F32(2.3562), Side.left, 89),
  )

  land = Country(seed)
  rock = land.rocks[boulder]
  wind = bent_wind(seed, land, rock.center, stroke)
  var household =
    household_of(land, _ => Team(Mind(:headlong, side, cast), start, direction(heading)))
  var closest = F32.infinity()
  for _ in 0..150 {
    household.drive_teams(land, wind, 1)
    closest = min(closest, rock.distance(household.teams[0].joints[0]))
  }

  expect 0 < closest < 8
}
