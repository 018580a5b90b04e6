import math { tau }
import shading { direction }
import /test/watch
import ./specks { Speck }
import ./ticks

// The salmon household, with its teams wherever a test wants them.
fn household_of(land: Country, team_for: fn(Int) -> Team) -> Household {
  Household { ..Household(1, :salmon, land), teams: List.filled_by(teams_per_household, team_for) }
}

// The storm just after one full stroke.
fn bent_wind(seed: u32, land: Country, at: Vec2, angle: F32) -> Wind {
  var wind = Wind(seed, land)
  wind.bend(at, direction(angle) * 45)
  wind.blow_until(1)
  wind
}

// Of the first 3,000 countries, these have the boulders whose feet slope the least.
test "a stroke can't run a headlong leader up onto a boulder" {
  (seed, boulder, stroke, start, heading, side, cast) = each(
    (u32(2453), 25, F32(0.3927), vec2(1218, 419), F32(0.3927), Side.right, 108),
    (u32(1745), 25, F32(5.4978), vec2(1196, 205), F32(1.9635), Side.right, 20),
    (u32(2833), 26, F32(5.4978), vec2(1283, 776), F32(2.3562), Side.left, 89),
  )

  land = Country(seed)
  rock = land.rocks[boulder]
  wind = bent_wind(seed, land, rock.center, stroke)
  var household =
    household_of(land, _ => Team(Mind(:headlong, side, cast), start, direction(heading)))
  var closest = F32.infinity()
  for _ in 0..150 {
    household.drive_teams(land, wind, 1)
    closest = min(closest, rock.distance(household.teams[0].joints[0]))
  }

  // If a change to the steering keeps a leader 8 paces off, its case no longer tries the slope.
  expect 0 < closest < 8
}

// The salmon household, once its smell has had this long to spread.
fn household_after(seconds: Int, land: Country, wind: Wind) -> Household {
  var household = Household(1, :salmon, land)
  for tick in 0..seconds * ticks.per_second { household.cook(land, wind, ticks.to_seconds(tick)) }
  household
}

// A team whose nose is at this place.
fn team_nosing(place: Vec2, heading: Vec2, mind: Mind) -> Team {
  Team(mind, place - Team(mind, Vec2.zero(), heading).nose(), heading)
}

// Several specks may touch a nose at once, and the leader may be told of any one of them.
fn fair_whiffs(nose: Vec2, air: Vec2, specks: [Speck]) -> List<Whiff?> {
  var whiffs = List<Whiff?>()
  for speck in specks {
    nearest = plume.brush(speck, nose) else continue
    side: Side = if air.cross(nearest) > 0 { :left } else { :right }
    whiffs.push(Whiff { side, age: speck.age })
  }

  if whiffs.is_empty() { [none] } else { whiffs }
}

test "a leader steers by the real wind, slope and specks, and is told nothing else" {
  set_time_limit(2m)
  land = Country(1)
  wind = bent_wind(1, land, land.door(:salmon) + vec2(200, 0), 1)
  var household = household_after(8, land, wind)

  // Teams begin in the ribbon, at the feet of rocks, and on the valley's two sides.
  household.teams = List.filled_by(teams_per_household, k => {
    rock = land.rocks[7 + k / 3]
    place = match k % 3 {
      0 => household.plume.specks.at(k * 20).at
      1 => rock.center + direction(F32(k)) * (rock.reach() + 8)
      else => vec2(F32(k) * 40, if k % 2 == 0 { 31 } else { 869 })
    }

    team_nosing(place, direction(F32(k) * 2), Mind(Habit.all[k / 6], :left, 100))
  })

  var felt = List<Senses>()
  for _ in 0..40 {
    household.cook(land, wind, 8)
    (before, specks) = (household.teams, household.plume.specks.list())
    household.drive_teams(land, wind, 8)
    for number, team in before {
      (air, slope) = (wind.at(team.nose()), land.slope(team.joints[0]))
      bank = country.bank(team.nose())
      fair = fair_whiffs(team.nose(), air, specks).map(whiff => Senses { whiff, air, slope, bank })
      matching = fair.filter(senses => after_tick(team, senses, land) == household.teams[number])
      expect not matching.is_empty()
      felt.append(matching)
    }
  }

  for side in Side.all { expect felt.count(senses => senses.whiff?.side == side) > 5 }
  expect felt.count(senses => senses.slope.x.abs() > 0.3) > 20
  expect felt.any(senses => senses.bank.y > 0) and felt.any(senses => senses.bank.y < 0)
}

fn after_tick(take team: Team, senses: Senses, land: Country) -> Team {
  team.run(senses)
  footing.keep_clear(edit team, land)
  team
}

// A steady dog, which trusts a whiff for 36 ticks.
fn mind_with_whiff(ticks_ago: Int) -> Mind {
  var mind = Mind(:steady, :left, 100)
  mind.tick(:left, false)
  for _ in 0..ticks_ago { mind.tick(none, false) }
  mind
}

// A household whose leaders are all lost, with their noses in one place.
pub fn lost_at(nose: Vec2, smell: Smell, land: Country, air: Plume) -> Household {
  lost = household_of(land, _ => team_nosing(nose, vec2(0, 1), Mind(:steady, :left, 100)))
  Household { ..lost, smell, plume: air }
}

// Whether a lost leader is on the scent once its household's only speck has gone between two
// places, which are measured from its nose.
fn is_roused(from: Vec2, to: Vec2) -> Bool {
  (land, nose) = (Country(1), vec2(330, 450))
  var household = lost_at(nose, :salmon, land, plume.lone_speck(nose + from, nose + to))
  household.drive_teams(land, Wind(1, land), 1)
  household.teams[0].mind.is_on_scent()
}

test "a speck that blows through a nose between two ticks is smelled, and a near miss isn't" {
  expect is_roused(vec2(-1.85, 0), vec2(1.85, 0))
  expect is_roused(vec2(-1.85, 1.6), vec2(1.85, 1.6))
  expect not is_roused(vec2(-1.85, 1.8), vec2(1.85, 1.8))
  expect not is_roused(vec2(-5.5, 0), vec2(-1.8, 0))
  expect not is_roused(vec2(1.8, 0), vec2(5.5, 0))
}

test "a door opens only for its own team, within 18 paces and on the scent" {
  (lost, fresh) = (Mind(:steady, :left, 100), mind_with_whiff(0))
  (door, paces, mind, is_let_in) = each(
    (Smell.salmon, F32(17.5), fresh, true),
    (Smell.salmon, F32(18.5), fresh, false),
    (Smell.salmon, F32(8), lost, false),
    (Smell.salmon, F32(8), mind_with_whiff(34), true),
    (Smell.salmon, F32(8), mind_with_whiff(35), false),
    (Smell.wool, F32(8), fresh, false),
  )

  land = Country(1)
  var household = Household(1, :salmon, land)
  household.teams[7] = team_nosing(land.door(door) + vec2(paces, 0), vec2(-1, 0), mind)
  household.drive_teams(land, Wind(1, land), 12)
  expect household.kitchen.is_home == List.filled_by(teams_per_household, k => k == 7 and is_let_in)
  expect household.opened_at == if is_let_in { some(F32(12)) } else { none }
}

test "a team that's let in is hauled to the hearth, and stays home" {
  land = Country(1)
  wind = Wind(1, land)
  var household = Household(1, :salmon, land)
  household.teams[7] =
    team_nosing(land.door(:salmon) + vec2(17, 0), vec2(-1, 0), mind_with_whiff(0))
  for tick in 0..200 { household.drive_teams(land, wind, ticks.to_seconds(tick)) }
  expect household.kitchen.is_home[7] and household.kitchen.pots == 2 and household.opened_at == 0
  expect household.teams[7].joints.all(joint => (joint - land.lodge(:salmon)).length() < 8)
}

test "homecomings make a ribbon thicker and wider" {
  land = Country(1)
  wind = Wind(1, land)
  at_door = team_nosing(land.door(:salmon) + vec2(8, 0), vec2(-1, 0), mind_with_whiff(0))
  var counts = List<Int>(), girths = List<F32>()
  for arrivals in [0, 1, 36] {
    var household = Household(1, :salmon, land)
    for number in 0..arrivals { household.teams[number] = at_door }
    household.drive_teams(land, wind, 0)
    for _ in 0..ticks.per_second { household.cook(land, wind, 0) }
    specks = household.plume.specks.list()
    counts.push(specks.size)
    girths.push(specks[0].coil.length())
  }

  expect counts == [137, 144, 389]
  expect girths[0] < girths[1] and girths[0] * 1.5 < girths[2]
}

test "leaders keep off the rocks and on the map, whichever way the wind is bent" (
  seed: u32,
  turn: u8,
) {
  set_time_limit(4m)
  land = Country(seed)
  var wind = Wind(seed, land)
  (middle, inset) = (vec2(800, 450), vec2(760, 410))

  // Eight teams charge at the map's sides and corners, and the rest at rocks.
  var household = household_of(land, k => {
    outward = direction(F32(k) * tau / 8)
    var mind = Mind(:headlong, Side.all[Int(turn) % 2], 200)
    mind.tick(mind.side, false)
    if k < 8 {
      return Team(mind, middle + outward.map(part => part.round()) * inset, outward)
    }

    rock = land.rocks[k % land.rocks.size]
    Team(mind, rock.center + outward * (rock.reach() + 12), outward * -1)
  })

  for team in household.teams { wind.bend(team.nose(), direction(F32(turn)) * 45) }
  wind.blow_until(1)
  for _ in 0..100 {
    household.drive_teams(land, wind, 1)
    for k, team in household.teams {
      at = team.joints[0]
      expect 0 < at.x < 1600 and 0 < at.y < 900 and land.rocks[k % land.rocks.size].distance(at) > 0
    }
  }
}

// Where the joints of a team were on each tick, from its first whiff in a wind that's bent there.
fn places_passed(land: Country, at: Vec2, heading: F32, side: Side, wind: Wind) -> List<Vec2> {
  var mind = Mind(:musical, side, 30), places = List<Vec2>()
  mind.tick(side, false)
  var household = household_of(land, _ => Team(mind, at, direction(heading)))
  for _ in 0..300 {
    household.drive_teams(land, wind, 1)
    places.extend(household.teams[0].joints)
  }

  places
}

test "a sled that's turned round beside a boulder keeps off it" {
  land = Country(1)
  rock = land.rocks[7]
  places =
    places_passed(land, rock.center + vec2(-4, 24), 0, :right, bent_wind(1, land, rock.center, 0))
  closest = places.map(at => rock.distance(at)).min() else panic("it has run")
  expect 0 < closest < 4
}

test "a team that's still out keeps from under a roof" {
  land = Country(1)
  lodge = land.lodge(:salmon)
  places = places_passed(land, lodge + vec2(0, 24), 3, :left, bent_wind(1, land, lodge, 3))
  closest = places.map(at => (at - lodge).length() - 15).min() else panic("it has run")
  expect 0 < closest < 4
}

// Each joint's place from the middle of the lodge, and the door's openness, as it came under the
// roof.
fn entries(nose: Vec2, heading: Vec2) -> List<(Vec2, F32)> {
  land = Country(1)
  (wind, lodge) = (Wind(1, land), land.lodge(:salmon))
  var household = Household(1, :salmon, land), found = List<(Vec2, F32)>()
  household.teams[7] = team_nosing(lodge + nose, heading, mind_with_whiff(0))
  for tick in 0..200 {
    (before, time) = (household.teams[7].joints, ticks.to_seconds(tick))
    household.drive_teams(land, wind, time)
    expect household.kitchen.is_home[7]
    for k, joint in household.teams[7].joints {
      if (joint - lodge).length() < 15 <= (before[k] - lodge).length() {
        found.push((joint - lodge, household.door_openness(time)))
      }
    }
  }

  found
}

// This is 16 paces from the door, and 4 from the wall.
const north_of_door = vec2(11.2, -15.5)

test "a team that's let in beside the wall goes round it, and all of it enters by the doorway" {
  found = entries(north_of_door, each(vec2(0, 1), vec2(-0.8, 0.6), vec2(0.8, 0.6), vec2(-1, 0)))
  expect found.size == 5 and found.all(((at, _)) => at.x > 0 and at.y.abs() < 4 - 1.35)
}

test "a thread runs on round the wall to its door as its team is let in, and no farther" {
  (nose, heading) = each(
    (north_of_door, vec2(0, 1)),
    (north_of_door, vec2(1, 0)),
    (vec2(9, 16), vec2(1, 0)),
    (vec2(33, 0), vec2(-1, 0)),
  )

  land = Country(1)
  wind = Wind(1, land)
  var household = Household(1, :salmon, land)
  household.teams[7] = team_nosing(land.lodge(:salmon) + nose, heading, mind_with_whiff(0))
  household.extend_threads()
  household.drive_teams(land, wind, 0)
  thread = copy household.threads[7]
  expect household.kitchen.is_home[7] and watch.thread_fault(thread, land, :salmon) is none
  expect thread.points[1..].all(point => point.thrill == 1)
    and household.threads[8].points.size == 1
  for _ in 0..100 {
    household.drive_teams(land, wind, 1)
    household.extend_threads()
  }

  expect household.threads[7] == thread
}

test "a door is still wide open as the stern passes" {
  (nose, heading) = each((north_of_door, vec2(-1, 0)), (vec2(33, 0), vec2(-1, 0)))
  expect entries(nose, heading).map(((_, openness)) => openness) == List.filled(5, F32(1))
}

// Teams set out at an obstacle from all round it, and the wind there is wrenched about. They're
// given whiffs out of thin air, so that they surge, turn and tangle, and are let in from any side.
test "no team touches a rock or a wall, jumps, stretches or sticks, however it's driven" (
  seed: u32,
  is_at_lodge: Bool,
) {
  set_time_limit(4m)
  land = Country(seed)
  var rng = random.new(seed), wind = Wind(seed, land)
  rock = land.rocks[rng.below(land.rocks.size)]
  (center, reach) = if is_at_lodge {
    (land.lodge(:salmon), F32(17))
  } else {
    (rock.center, rock.reach())
  }

  var household = household_of(land, k => {
    outward = direction(F32(k) * tau / teams_per_household)
    mind = Mind(Habit.all[k % 6], Side.all[k / 6 % 2], 20)
    Team(mind, center + outward * (reach + 7), outward * -1)
  })

  for tick in 0..300 {
    time = ticks.to_seconds(tick)
    if tick % 50 == 0 {
      wind.bend(center, direction(between(edit rng, 0, tau)) * 45)
      wind.blow_until(time)
    }

    household.plume = Plume(tick)
    if rng.chance(0.6) {
      nose = household.teams[rng.below(teams_per_household)].nose()
      household.plume.leak(nose, household.kitchen, wind, time)
    }

    before = household.teams
    household.drive_teams(land, wind, time)
    expect watch.find_fault(before, household, land, time) is none
  }
}

test "a door shuts within two seconds of the last sled's coming through" {
  land = Country(1)
  (wind, lodge) = (Wind(1, land), land.lodge(:salmon))
  var household = Household(1, :salmon, land), tick = 0
  household.teams[7] = team_nosing(lodge + north_of_door, vec2(-1, 0), mind_with_whiff(0))
  while (household.teams[7].stern() - lodge).length() > 15 and tick < 200 {
    household.drive_teams(land, wind, ticks.to_seconds(tick))
    tick += 1
  }

  expect tick > 60 and household.door_openness(ticks.to_seconds(tick)) > 0.99
  for later in tick..tick + 40 { household.drive_teams(land, wind, ticks.to_seconds(later)) }
  expect household.door_openness(ticks.to_seconds(tick + 40)) == 0
}
