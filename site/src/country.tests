test "a seed always gives the same country, and the next seed another" {
  expect Country(7) == Country(7)
  expect Country(7).rocks != Country(8).rocks
}

test "no rock stands in the village, and no two yards overlap" {
  country = Country(each(0, 1, 2, 3, 4_294_967_295))
  expect country.rocks.size > 25
  for smell in Smell.all {
    lodge = country.lodge(smell)
    expect country.distance_to_rock(lodge) > 100
    expect country.lodges.count(other => (other - lodge).length() < 70) == 1
  }
}

test "the ground slopes away from a boulder, and is level in the open" {
  country = Country(1)
  boulder = country.rocks[ridge_count]
  outward = direction(F32(each(0..6)))
  expect country.slope(boulder.center + outward * boulder.reach()).dot(outward) > 0.4
  expect country.slope(vec2(330, 450)) == Vec2.zero()
}

// The grid blurs the slope, most of all round a small boulder. team.tests has the other half of
// this rule, which is that no leader can climb a slope of 0.7.
test "the foot of every rock is too steep to climb" (seed: u32) {
  set_time_limit(4m)
  country = Country(seed)
  for rock in country.rocks {
    for spoke in 0..48 {
      outward = direction(F32(spoke) * tau / 48)
      var foot = rock.center
      while rock.distance(foot) < -0.01 { foot -= outward * (rock.distance(foot) / 2) }
      slope = country.slope(foot)
      expect slope.length() > 0.74 and rock.distance(foot + slope) > 0.5
    }
  }
}

// A leader feels both of these, so a tilt in the open would be a way to tell it where home is.
test "all the open snow is level, and only the north and south sides are banks" {
  country = Country(each(1, 2))
  var open = 0
  for at in field.filled_by(node => node + vec2(3, 4)) {
    rise = if at.y < 32 { (32 - at.y) / 16 } else if at.y > 868 { (868 - at.y) / 16 } else { 0 }
    expect bank(at) == vec2(0, rise)

    is_by_lodge = country.lodges.any(lodge => (at - lodge).length() < 45)
    if 40 < at.x < 1560
        and 40 < at.y < 860
        and not is_by_lodge
        and country.distance_to_rock(at) > 32 {
      expect country.slope(at) == Vec2.zero()
      open += 1
    }
  }

  expect open > 7000
}

// `Rock.covers` doesn't measure a place that's out of reach, and the claim about rocks trusts it.
test "a rock covers just the places inside its outline" (seed: u32) {
  var rng = random.new(seed)
  rock = propose_rock(edit rng, seed % 2 == 0)
  for _ in 0..2000 {
    at = rock.center
      + direction(between(edit rng, 0, tau)) * between(edit rng, 0, rock.reach() * 1.5)
    expect rock.covers(at) == (rock.distance(at) <= 0)
  }
}
