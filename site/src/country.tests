test "a seed always gives the same country, and the next seed another" {
  expect Country(7) == Country(7)
  expect Country(7).rocks != Country(8).rocks
}

test "no rock stands in the village, and no two yards overlap" {
  country = Country(each(0, 1, 2, 3, 4_294_967_295))
  expect country.rocks.size > 25
  for smell in Smell.all {
    lodge = country.lodge(smell)
    expect country.distance_to_rock(lodge) > 100
    expect country.lodges.count(other => (other - lodge).length() < 70) == 1
  }
}

test "the ground slopes away from a boulder, and is level in the open" {
  country = Country(1)
  boulder = country.rocks[ridge_count]
  outward = direction(F32(each(0..6)))
  expect country.slope(boulder.center + outward * boulder.reach()).dot(outward) > 0.4
  expect country.slope(vec2(330, 450)) == Vec2.zero()
}
