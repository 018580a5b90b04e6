fn wide_world() -> World {
  var world = World(1)
  world.resize(vec2(800, 450))
  world
}

test "a tap follows the nearest team, and a tap on empty snow lets it go" {
  var world = wide_world()
  id = TeamId { smell: :salmon, number: 3 }
  world.grant(:pick(world.valley.team(id).middle() / 2))
  expect world.followed == id and world.report().followed?.name == "Perch"
  world.grant(:pick(vec2(10, 225)))
  expect world.followed is none
}

test "a followed team stays in view until its door opens" {
  set_time_limit(4m)
  var world = wide_world(), doings = Set<report.Doing>()
  nearest = world.valley.ids_out().min_by(id => world.valley.distance_from_home(id))
  id = nearest else panic("everyone starts out")
  world.follow(id)
  world.advance(2)
  for _ in 0..3000 {
    if world.valley.is_home(id) { break }
    world.advance(0.1)
    doings.add(world.report().followed?.doing else panic("it's being followed"))
    expect (world.lens().uv_of(world.valley.team(id).nose()) - 0.5).length() < 0.2
  }

  expect world.lens().size.x < 300 and doings.has(:surging) and doings.has(:home)
}

// The same valley at the same tick, with no clock, window or camera.
fn unwatched(seed: u32, tick: Int) -> Valley {
  var plain = Valley(seed)
  while plain.tick < tick { plain.step() }
  plain
}

test "a seed gives the same valley, speck for speck, at any frame rate or speed" {
  set_time_limit(2m)

  // Each of these comes to four of the valley's seconds.
  (frames, seconds, speed) = each(
    (40, F32(0.1), 1),
    (96, F32(1) / 24, 1),
    (240, F32(1) / 60, 1),
    (576, F32(1) / 144, 1),
    (60, F32(1) / 60, 4),
  )

  var world = World(5)
  start = world.valley.tick

  // Half a tick comes first, so that rounding can't decide whether the last one is due.
  world.advance(ticks.seconds / 2)
  for _ in 0..frames { world.advance(seconds, speed: speed) }
  expect world.valley.tick == start + 81
  is_the_same = world.valley == unwatched(5, start + 81)
  expect is_the_same
}

test "following, zooming, pausing and uneven frames don't move a single speck" {
  set_time_limit(2m)
  var world = wide_world(), leaders = Set<TeamId?>(), narrowest = F32.infinity()
  start = world.valley.tick
  wishes: List<Wish> = [
    :pick(world.valley.team(TeamId { smell: :salmon, number: 3 }).middle() / 2),
    :zoom(vec2(100, 100), 3, vec2(40, -20)),
    :follow_straggler(:wool),
    :overview,
    :zoom(vec2(700, 50), 0.5, vec2(0, 0)),
    :follow_straggler(none),
  ]

  for k, wish in wishes {
    world.grant(wish)
    leaders.add(world.followed)
    for seconds in [F32(0.1), 0, 0.003, 0.07, 0.1, 0.016, 0.1, 0.049] { world.advance(seconds) }
    world.advance(0.1, speed: 0)
    world.resize(if k % 2 == 0 { vec2(360, 700) } else { vec2(1920, 1080) })
    narrowest = min(narrowest, world.lens().size.x)
  }

  // Six rounds of 0.438 seconds end in the 53rd tick.
  expect world.valley.tick == start + 53 and leaders.size >= 3 and narrowest < 300
  is_the_same = world.valley == unwatched(1, start + 53)
  expect is_the_same
}

test "a drag bends the wind under the pointer, and the way that it goes, in any view" {
  set_time_limit(2m)
  (window, scale, pointer, stroke) = each(
    (vec2(800, 450), F32(1), vec2(300, 225), vec2(0, -30)),
    (vec2(450, 800), F32(1), vec2(225, 300), vec2(-30, 0)),
    (vec2(800, 450), F32(2), vec2(200, 225), vec2(0, -30)),
  )

  var world = World(1)
  var northward = copy world.valley.wind
  northward.bend(vec2(600, 450), vec2(0, -30))
  world.resize(window)
  world.grant(:zoom(window / 2, scale, vec2(0, 0)))
  world.advance(100, speed: 0)
  world.grant(:bend(pointer, stroke))
  is_the_same = world.valley.wind == northward
  expect is_the_same
}

test "the keys zoom about the middle of the view, within the wheel's limits" {
  var world = wide_world()
  world.grant(:zoom(vec2(200, 150), 3, Vec2.zero()))
  world.advance(100, speed: 0)
  before = world.lens()
  world.grant(:zoom_middle(1.5))
  world.advance(100, speed: 0)
  expect (world.lens().center - before.center).length() < 0.01 and before.center.x < 600
  expect (before.pixel / world.lens().pixel - 1.5).abs() < 0.001

  for (scale, width) in [(F32(1.5), F32(1600) / 12), (0.6, 1600)] {
    for _ in 0..20 { world.grant(:zoom_middle(scale)) }
    world.advance(100, speed: 0)
    expect (world.lens().size.x - width).abs() < 0.01
  }
}

test "the nearest team to the middle is followed however far off it is, unless it's home" {
  var world = World(1, out: 1)
  last = world.valley.ids_out()[0]
  world.grant(:zoom(vec2(0, 450), 12, Vec2.zero()))
  world.advance(100, speed: 0)
  world.grant(:follow_nearest)
  expect world.followed == last and world.lens().center.x < 200

  var finished = World(1, out: 0)
  finished.grant(:follow_nearest)
  is_the_same = finished == World(1, out: 0)
  expect is_the_same
}
