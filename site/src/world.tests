fn wide_world() -> World {
  var world = World(1)
  world.resize(vec2(800, 450))
  world
}

test "a tap follows the nearest team, and a tap on empty snow lets it go" {
  var world = wide_world()
  id = TeamId { smell: :salmon, number: 3 }
  world.grant(:pick(world.valley.team(id).middle() / 2))
  expect world.followed == id and world.report().followed?.name == "Perch"
  world.grant(:pick(vec2(10, 225)))
  expect world.followed is none
}

test "a followed team stays in view until its door opens" {
  set_time_limit(4m)
  var world = wide_world(), doings = Set<report.Doing>()
  nearest = world.valley.ids_out().min_by(id => world.valley.distance_from_home(id))
  id = nearest else panic("everyone starts out")
  world.follow(id)
  world.advance(2)
  for _ in 0..3000 {
    if world.valley.is_home(id) { break }
    world.advance(0.1)
    doings.add(world.report().followed?.doing else panic("it's being followed"))
    expect (world.lens().uv_of(world.valley.team(id).nose()) - 0.5).length() < 0.2
  }

  expect world.lens().size.x < 300 and doings.has(:surging) and doings.has(:home)
}
