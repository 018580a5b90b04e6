import /test/stories { settle_view }
import ./needle { nearest_thick }
import ./world { World }

fn way(pointer: Pointer?) -> Vec2 {
  shading.direction((pointer?.degrees else panic("it isn't showing")) * (tau / 360))
}

fn compass_of(world: World) -> Compass { world.compass() else panic("nobody is being followed") }

test "the pointers lead toward the village, which is left in a wide window and up in a tall one" {
  (window, village) = each((vec2(960, 540), vec2(-1, 0)), (vec2(320, 568), vec2(0, -1)))
  var world = World(42)
  world.resize(window)
  expect world.compass() is none
  world.grant(:select_last(none))
  settle_view(edit world)
  (shown, lens, id) = (compass_of(world), world.scene().lens, world.selected else panic("it's out"))
  expect shown.smell == :salmon and way(shown.door).dot(village) > 0.9

  // Sockeye is in the far south, so the tip of its ribbon lies well to one side.
  nose = world.valley.team(id).nose()
  tip = nearest_thick(nose, world.valley.households[Int(id.smell)].plume.specks)
  expect way(shown.ribbon).dot(lens.turn(tip - nose).normalize_or_zero()) > 0.995
  expect way(shown.ribbon).dot(village) > 0.7

  // The mark is round the whole team, and the pin is on the way to the door.
  for place in world.valley.team(id).places() {
    expect (lens.uv_of(place) * window - shown.at).length() < shown.radius - 2 / lens.pixel
  }

  door = lens.uv_of(world.valley.land.door(:salmon)) * window
  expect (door - shown.at).normalize_or_zero().dot(way(shown.door)) > 0.999
  expect shown.door.map(pin => (pin.at - shown.at).normalize_or_zero().dot(way(pin)) > 0.999)
    == true
}

test "a pointer stays in the window, wherever its team is" (x: u8, y: u8, turn: u8) {
  window = vec2(568, 320)
  (middle, to_door) = (vec2(F32(x), F32(y)) * 8 - 200, shading.direction(F32(turn)))
  pin = Compass(:wool, middle, to_door, none, Lens(window)).door else panic("it's out")
  expect 16 <= pin.at.x <= 552 and 16 <= pin.at.y <= 304 and way(pin).dot(to_door) > 0.999
}

test "the ribbon's pointer shows while a team is lost, the door's while it's out, and its mark longer" {
  set_time_limit(4m)
  var world = World(42, out: 2)
  world.grant(:select_last(:bilberry))
  world.advance(0.1)
  var seen = Set<(Bool, Bool)>()
  while not world.valley.is_everyone_home() {
    doing = world.report().leader?.doing else panic("it's being followed")
    showing = (compass_of(world).door is not none, compass_of(world).ribbon is not none)
    expect showing == (doing != :home, doing is :casting | :singing)
    seen.add(showing)
    world.advance(0.1)
  }

  expect world.compass() is none and world.chosen() is not none and seen.size == 3
}
