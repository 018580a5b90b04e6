import ../lens { Lens }

test "a homecoming opens one door for a few seconds, and adds a pot and a sleeper there" {
  set_time_limit(4m)
  var valley = Valley(1)
  while valley.teams_out() == 288 { valley.step() }
  host = valley.households.first_where(household => household.kitchen.pots > 1)
  color = host?.smell.color() else panic("a team is home")

  for (later, openness) in [(F32(0), F32(1)), (2.4, 1), (4.1, 0)] {
    scene = Scene { lens: Lens(vec2(160, 90)), time: valley.time() + later, lag: 0 }
    village = Village(valley, scene)
    expect village.lodges.size == 8 and village.sleepers.map(dog => dog.color) == [color]
    for lodge in village.lodges {
      pots = village.pots.count(pot => (pot.at - lodge.at).length() < smoke_hole)
      expect (lodge.door, pots) == if lodge.color == color { (openness, 2) } else { (0, 1) }
    }
  }
}
