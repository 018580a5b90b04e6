import ./smell

test "a seed always gives the same storm, and the next seed another" {
  land = Country(1)
  expect Wind(1, land) == Wind(1, land)
  expect Wind(1, land).velocities != Wind(2, land).velocities
}

test "the gale always blows away from the doors, and never across a ridge" {
  seed = each(u32(1), 2, 3)
  land = Country(seed)
  var wind = Wind(seed, land)
  for moment in 0..20 {
    wind.blow_until(F32(moment) * 17)
    for smell in smell.Smell.all { expect wind.at(land.door(smell)).x > 35 }
    for ridge in land.rocks.filter(rock => rock.half_length > 30) {
      expect wind.at(ridge.center).length() < gale / 2
    }
  }
}

test "a stroke turns the wind near it and nowhere else, and the bend wears off" {
  var bent = Wind(1, Country(1)), unbent = Wind(1, Country(1))
  (near, far) = (vec2(300, 450), vec2(300, 650))
  bent.bend(near, vec2(0, -120))
  bent.blow_until(1)
  unbent.blow_until(1)
  expect bent.at(near).normalize_or_zero().y < -0.9
  expect bent.at(far) == unbent.at(far)

  bent.blow_until(60)
  unbent.blow_until(60)
  expect (bent.at(near) - unbent.at(near)).length() < 1
}
