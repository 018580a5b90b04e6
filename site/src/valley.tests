import shading { vec2 }
import /test/stories { valley_after }
import ./household { lost_at }
import ./plume
import ./specks { Speck }

test "the same seed plays out the same way, speck for speck" {
  set_time_limit(2m)
  first = valley_after(3, seed: 5)
  expect first == valley_after(3, seed: 5)
  expect first.households != valley_after(3, seed: 6).households
}

test "a leader gets a whiff exactly when a speck of its own smell touches its nose" {
  set_time_limit(2m)
  var valley = Valley(1), whiffs = 0, ignored = 0
  for _ in 0..40 {
    noses = valley.households.map(household => household.teams.map(team => team.nose()))
    valley.step()
    for place, household in valley.households {
      own = household.plume.specks.list()
      neighbor = valley.households[(place + 1) % 8].plume.specks.list()
      for number, team in household.teams {
        has_whiff = team.mind.trust == team.mind.habit.memory
        expect has_whiff == touches(own, noses[place][number])
        if has_whiff {
          whiffs += 1
        } else if touches(neighbor, noses[place][number]) {
          ignored += 1
        }
      }
    }
  }

  expect whiffs > 20 and ignored > 20
}

fn touches(specks: [Speck], nose: Vec2) -> Bool {
  specks.any(speck => plume.brush(speck, nose) is not none)
}

test "a salmon speck that blows through two noses rouses the salmon leader alone" {
  var valley = Valley(1)
  (nose, land) = (vec2(330, 450), copy valley.land)
  start = nose - valley.wind.at(nose) * (ticks.seconds / 2)
  expect (start - nose).length() > 1.72
  valley.households[Int(Smell.salmon)] =
    lost_at(nose, :salmon, land, plume.lone_speck(start, start))
  valley.households[Int(Smell.woodsmoke)] = lost_at(nose, :woodsmoke, land, plume.Plume(1))
  valley.step()
  expect valley.team(TeamId { smell: :salmon, number: 0 }).mind.is_on_scent()
  expect not valley.team(TeamId { smell: :woodsmoke, number: 0 }).mind.is_on_scent()
}

test "a team is let in only at its own door" {
  set_time_limit(2m)
  var valley = Valley(1)
  while valley.teams_out() > 276 {
    were_home = valley.households.map(household => household.kitchen.is_home)
    valley.step()
    for place, household in valley.households {
      for number, team in household.teams {
        if household.kitchen.is_home[number] and not were_home[place][number] {
          expect (team.nose() - valley.land.door(household.smell)).length() < 18
        }
      }
    }
  }
}

test "the snow doesn't begin to clear until the last team is home" {
  set_time_limit(4m)
  var valley = Valley(1, out: 1)
  expect valley.teams_out() == 1
  while not valley.is_everyone_home() {
    valley.step()
    expect valley.calm() == 0
  }

  for _ in 0..15 * ticks.per_second { valley.step() }
  expect valley.calm() == 1 and valley.wind.at(vec2(100, 450)).length() < 15
}

test "the smells go round the rocks, and not over them" {
  set_time_limit(4m)
  valley = valley_after(15, seed: each(u32(1), 2))
  all = valley.households.flat_map(household => household.plume.specks.list())
  on_rock = all.count(speck => valley.land.distance_to_rock(speck.at) < -3)
  expect all.size > 20_000 and on_rock * 1000 < all.size
}

test "each ribbon leaves its own door, with more specks for each of its own homecomings" {
  set_time_limit(2m)
  var valley = Valley(1, out: 100)
  while valley.teams_out() > 98 { valley.step() }

  var born = List.filled(8, 0), due = List.filled(8, 0)
  for _ in 0..ticks.per_second {
    for place, household in valley.households {
      due[place] += 137 + 7 * household.kitchen.is_home.count(is_in => is_in)
    }

    valley.step()
    for place, household in valley.households {
      newest = household.plume.specks.list().filter(speck => speck.age < ticks.seconds)
      expect newest.all(speck => (speck.at - valley.land.door(household.smell)).length() < 8)
      born[place] += newest.size
    }
  }

  // A part of a speck may be carried over from one tick to the next.
  for place in 0..8 {
    expect (born[place] * ticks.per_second - due[place]).abs() < ticks.per_second
  }

  expect born.all(count => count > 200) and Set.of(born).size > 3
}

test "a short story leaves out the teams that are nearest to home" {
  set_time_limit(2m)
  (whole, out) = (Valley(1), each(0, 5, 288, 4_294_967_295))
  short = Valley(1, out: out)
  expect short.teams_out() == min(out, 288) and short.ids_out().size == short.teams_out()
  farthest = short.ids_out().map(id => whole.distance_from_home(id)).max() else 0
  expect whole.ids_out().all(id => short.is_home(id) == (whole.distance_from_home(id) > farthest))
}

test "one kitchen's story leaves out that household's nearest teams, and nobody else" {
  set_time_limit(4m)
  (only, out) =
    each((Smell.woodsmoke, 288), (Smell.seaweed, 37), (Smell.salmon, 3), (Smell.wool, 0))
  (whole, story) = (Valley(1), Valley(1, out: out, only: only))
  own = whole.ids_out().filter(id => id.smell == only).sorted_by(id => whole.distance_from_home(id))
  expect story.ids_out() == own[..min(out, 36)].sorted_by(id => id.number)
  expect story.ids_out().all(id => story.team(id) == whole.team(id))

  // The others are indoors, and cooking, just like those that a short story leaves at home.
  nobody_out = Valley(1, out: 0)
  for place, household in story.households {
    is_the_same = household == nobody_out.households[place]
    expect is_the_same == (household.smell != only or out == 0)
  }
}

// The claims about steering, doors and cooking are all on those two methods.
test "a tick does nothing to a team or a speck but cook and drive, once each" {
  set_time_limit(2m)
  var valley = Valley(1, out: each(288, 3))
  valley.bend_wind(vec2(600, 450), vec2(0, 45))
  for _ in 0..40 {
    var apart = copy valley.households
    valley.step()
    for place in 0..8 {
      edit alone = apart[place]
      alone.cook(valley.land, valley.wind, valley.time())
      alone.drive_teams(valley.land, valley.wind, valley.time())
      real = valley.households[place]
      is_the_same = real.teams == alone.teams and real.plume == alone.plume
      expect is_the_same and real.kitchen == alone.kitchen and real.smell == Smell.all[place]
    }
  }
}
