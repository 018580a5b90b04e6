import /test/cards { card }
import /test/stories { alcor, finish, settle_view, tap_place }
import ./ticks

fn wide_world() -> World {
  var world = World(1)
  world.resize(vec2(800, 450))
  world
}

test "a tap follows the nearest team, and a tap on empty snow lets it go" {
  var world = wide_world()
  id = TeamId { smell: :salmon, number: 3 }
  world.grant(:select_at(world.valley.team(id).middle() / 2))
  expect world.selected == id and world.report().leader?.name == "Perch"
  world.grant(:select_at(vec2(10, 225)))
  expect world.selected is none
}

test "a followed team stays in view until its door opens" {
  set_time_limit(4m)
  var world = wide_world(), doings = Set<report.Doing>()
  nearest = world.valley.ids_out().min_by(id => world.valley.distance_from_home(id))
  id = nearest else panic("everyone starts out")
  world.select(id)
  world.advance(2)
  for _ in 0..3000 {
    if world.valley.is_home(id) { break }
    world.advance(0.1)
    doings.add(world.report().leader?.doing else panic("it's being followed"))
    expect (world.lens().uv_of(world.valley.team(id).nose()) - 0.5).length() < 0.2
  }

  expect world.lens().size.x < 300 and doings.has(:surging) and doings.has(:home)
}

// The same valley at the same tick, with no clock, window or camera.
fn unwatched(seed: u32, tick: Int) -> Valley {
  var plain = Valley(seed)
  while plain.tick < tick { plain.step() }
  plain
}

test "a seed gives the same valley, speck for speck, at any frame rate or speed" {
  set_time_limit(2m)

  // Each of these comes to four of the valley's seconds.
  (frames, seconds, speed) = each(
    (40, F32(0.1), 1),
    (96, F32(1) / 24, 1),
    (240, F32(1) / 60, 1),
    (576, F32(1) / 144, 1),
    (60, F32(1) / 60, 4),
  )

  var world = World(5)
  start = world.valley.tick

  // Half a tick comes first, so that rounding can't decide whether the last one is due.
  world.advance(ticks.seconds / 2)
  for _ in 0..frames { world.advance(seconds, speed: speed) }
  expect world.valley.tick == start + 81
  is_the_same = world.valley == unwatched(5, start + 81)
  expect is_the_same
}

test "following, zooming, pausing and uneven frames don't move a single speck" {
  set_time_limit(2m)
  var world = wide_world(), leaders = Set<TeamId?>(), narrowest = F32.infinity()
  start = world.valley.tick
  wishes: List<Wish> = [
    :select_at(world.valley.team(TeamId { smell: :salmon, number: 3 }).middle() / 2),
    :move_view(vec2(100, 100), 3, vec2(40, -20)),
    :select_last(:wool),
    :overview,
    :move_view(vec2(700, 50), 0.5, vec2(0, 0)),
    :select_last(none),
  ]

  for k, wish in wishes {
    world.grant(wish)
    leaders.add(world.selected)
    for seconds in [F32(0.1), 0, 0.003, 0.07, 0.1, 0.016, 0.1, 0.049] { world.advance(seconds) }
    world.advance(0.1, speed: 0)
    world.resize(if k % 2 == 0 { vec2(360, 700) } else { vec2(1920, 1080) })
    narrowest = min(narrowest, world.lens().size.x)
  }

  // Six rounds of 0.438 seconds end in the 53rd tick.
  expect world.valley.tick == start + 53 and leaders.size >= 3 and narrowest < 300
  is_the_same = world.valley == unwatched(1, start + 53)
  expect is_the_same
}

test "a drag bends the wind under the pointer, and the way that it goes, in any view" {
  set_time_limit(2m)
  (window, scale, pointer, stroke) = each(
    (vec2(800, 450), F32(1), vec2(300, 225), vec2(0, -30)),
    (vec2(450, 800), F32(1), vec2(225, 300), vec2(-30, 0)),
    (vec2(800, 450), F32(2), vec2(200, 225), vec2(0, -30)),
  )

  var world = World(1)
  var northward = copy world.valley.wind
  northward.bend(vec2(600, 450), vec2(0, -30))
  world.resize(window)
  world.grant(:move_view(window / 2, scale, vec2(0, 0)))
  settle_view(edit world)
  world.grant(:bend(pointer, stroke))
  is_the_same = world.valley.wind == northward
  expect is_the_same
}

test "the keys zoom about the middle of the view, within the wheel's limits" {
  var world = wide_world()
  world.grant(:move_view(vec2(200, 150), 3, Vec2.zero()))
  settle_view(edit world)
  before = world.lens()
  world.grant(:move_view_at_middle(1.5, Vec2.zero()))
  settle_view(edit world)
  expect (world.lens().center - before.center).length() < 0.01 and before.center.x < 600
  expect (before.pixel / world.lens().pixel - 1.5).abs() < 0.001

  for (scale, width) in [(F32(1.5), F32(1600) / 12), (0.6, 1600)] {
    for _ in 0..20 { world.grant(:move_view_at_middle(scale, Vec2.zero())) }
    settle_view(edit world)
    expect (world.lens().size.x - width).abs() < 0.01
  }
}

test "the nearest team to the middle is followed however far off it is, unless it's home" {
  var world = World(1, out: 1)
  last = world.valley.ids_out()[0]
  world.grant(:move_view(vec2(0, 450), 12, Vec2.zero()))
  settle_view(edit world)
  world.grant(:select_nearest)
  expect world.selected == last and world.lens().center.x < 200

  var finished = World(1, out: 0)
  finished.grant(:select_nearest)
  is_the_same = finished == World(1, out: 0)
  expect is_the_same
}

fn look_closest_at(edit world: World, place: Vec2) {
  world.camera.zoom_to(12)
  world.camera.aim(place)
  settle_view(edit world)
}

test "once everyone is home, buttons, keys and taps choose a team, and leave the view alone" {
  set_time_limit(8m)
  var world = World(42, out: 12)
  world.select(alcor)
  finish(edit world)
  expect world.report().headline == "Everyone is home in 1:44."

  // It's too late to help.
  world.grant(:bend(vec2(400, 450), vec2(0, -40)))
  world.advance(0.1)
  expect world.report().verdict == "They found their own way." and not world.report().is_comparing

  // The team that was being followed stays chosen as the view draws back.
  expect world.lens().size.x < 300
  world.advance(3)
  settle_view(edit world)
  expect world.selected == alcor and world.lens() == Lens(world.window)

  world.grant(:overview)
  world.grant(:move_view(vec2(1200, 300), 3, Vec2.zero()))
  settle_view(edit world)
  var unchosen = copy world
  for expected in [
    "Squall (bilberry jam): Home in 1:07, 9th of 12, 6 finds",
    "Sirius (bilberry jam): Home in 0:49, 5th of 12, 4 finds",
    "Alcor (bilberry jam): Home in 0:18, 2nd of 12, 2 finds",
    "Squall (bilberry jam): Home in 1:07, 9th of 12, 6 finds",
  ] {
    world.grant(:select_last(:bilberry))
    world.grant(:select_last(:salmon))
    expect card(world.report()) == expected
  }

  for _ in 0..2 {
    world.grant(:select_last(none))
    expect card(world.report()).contains("Home in 1:44, 12th of 12")
  }

  settle_view(edit world)
  settle_view(edit unchosen)
  view = unchosen.lens()
  expect world.lens() == view and view.center.x > 1000
  world.grant(:move_view_at_middle(1, vec2(300, 0)))
  settle_view(edit world)
  expect (world.lens().center.x - (view.center.x - 100)).abs() < 0.1 and world.selected is not none

  check_taps(edit world)
  world.grant(:overview)
  settle_view(edit world)
  world.grant(:select_last(none))
  tap_place(edit world, vec2(1550, 450))
  expect world.selected is none
}

// In a window this large, the middle of a thread's long piece is over 30 pixels from either point.
fn check_taps(edit world: World) {
  ids = world.logbook.arrivals(none)
  var tried = 0
  for id in ids {
    points = copy world.valley.thread(id).points
    others = ids.filter(other => other != id).flat_map(other => world.valley.thread(other).points)
    position = List.filled_by(points.size - 2, k => k + 1).first_where(k => {
      (points[k + 1].at - points[k].at).length() > 7
        and (others + points[..k - 1] + points[min(k + 3, points.size)..]).all(
          point => (point.at - points[k].at).length() > 14
        )
    }) else continue

    (from, to) = (points[position].at, points[position + 1].at)
    (middle, aside) = (from.mix(to, 0.5), (to - from).normalize_or_zero().perpendicular())
    for pixels in [F32(0), 29, -29, 31, -31] {
      look_closest_at(edit world, middle)
      world.grant(:select_last(none))
      tap_place(edit world, middle + aside * (pixels * world.lens().pixel))
      expect world.selected == if pixels.abs() < 30 { some(id) } else { none }
    }

    look_closest_at(edit world, middle + aside * 4)
    world.grant(:select_nearest)
    expect world.selected == id
    tried += 1
  }

  expect tried >= 6
}

test "a kitchen's short story places its teams among themselves, and their threads arrive" {
  set_time_limit(8m)
  var world = World(42, out: 3, only: :salmon)
  expect world.report().headline == "3 of 36 salmon teams still out"
  while world.valley.teams_out() == 3 { world.advance(0.1) }
  expect world.report().headline == "2 of 36 salmon teams still out"
  finish(edit world)
  expect world.report().headline == "Everyone is home in 1:27."
  for expected in [
    "Eddy (salmon): Home in 1:27, 3rd of 3, 6 finds",
    "Skiff (salmon): Home in 0:56, 2nd of 3, 3 finds",
    "Lure (salmon): Home in 0:32, 1st of 3, 4 finds",
  ] {
    world.grant(:select_last(:salmon))
    expect card(world.report()) == expected
  }

  // From this close a tap reaches 2.5 paces, and no sled was within 20 when its team was let in.
  door = world.valley.land.door(:salmon)
  for id in world.logbook.arrivals(none) {
    points = copy world.valley.thread(id).points
    expect points.last()?.at == door
    for point in points.filter(point => 6 < (point.at - door).length() < 20) {
      look_closest_at(edit world, door)
      world.selected = none
      tap_place(edit world, point.at)
      expect world.selected == id
    }
  }

  world.selected = none
  tap_place(edit world, door)
  expect world.selected?.smell == :salmon
}

test "if nobody went out, the heading has no time, and nothing chooses anyone" {
  var world = World(42, out: 0)
  world.advance(0.1)
  wishes: List<Wish> = [:select_nearest, :select_last(none), :select_at(vec2(200, 450))]
  for wish in wishes + Smell.all.map(smell => Wish.select_last(smell)) {
    world.grant(wish)
    expect world.selected is none
  }

  expect world.report().headline == "Everyone is home."
  expect world.report().verdict == "Nobody went out."
  expect world.report().tallies.all(tally => not tally.went_out)
}

test "a story in which the wind was bent is compared with the same one left alone" {
  set_time_limit(8m)
  var world = World(42, out: 12)
  start = world.valley.tick
  for tick in 0..200 {
    world.grant(:bend(vec2(400, 450), vec2(0, -10)))
    while world.valley.tick == start + tick { world.advance(ticks.seconds / 2) }
  }

  expect world.report().verdict is none and not world.report().is_comparing
  finish(edit world)
  expect world.report().headline == "Everyone is home in 1:31."
  expect world.report().verdict == "Working out whether you helped…" and world.report().is_comparing

  untouched = logbook.left_alone(42, 12, none)
  expect world.report(left_alone: untouched).verdict == "13 s sooner than left alone (1:44)"
  expect not world.report(left_alone: untouched).is_comparing
  for (id, figures, comparison) in [
    (alcor, "Alcor (bilberry jam): Home in 1:01, 8th of 12", "43 s later than left alone (0:18)"),
    (
      TeamId { smell: :spruce, number: 4 },
      "Larch (spruce tea): Home in 0:57, 7th of 12",
      "The same as left alone (0:57)",
    ),
  ] {
    world.selected = id
    expect card(world.report()).starts_with(figures) and world.report().leader?.comparison is none
    expect world.report(left_alone: untouched).leader?.comparison == comparison
  }
}

test "only a stroke that reaches the wind counts as bending it" {
  (wish, counts) = each(
    (Wish.bend(vec2(400, 450), vec2(1, 0)), true),
    (Wish.bend_at_middle(vec2(0, 1)), true),
    (Wish.bend(vec2(400, 450), vec2(0, 0)), false),
    (Wish.bend(vec2(400, -200), vec2(40, 0)), false),
    (Wish.move_view_at_middle(1, vec2(-40, 0)), false),
  )

  var world = World(42, out: 1)
  world.grant(wish)
  world.advance(0.1)
  expect world.logbook.was_meddled_with == counts
}
