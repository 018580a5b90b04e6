import /test/stories { settle_view, tap_place }
import ./ticks
import ./valley { Valley }
import ./world { World }

fn key(name: Str, shift: Bool = false) -> KeyEvent { KeyEvent { key: name, shift } }

fn holding(names: [Str]) -> Arrows {
  var arrows = Arrows()
  for name in names { _ = arrows.press(key(name)) }
  arrows
}

test "two arrows give the diagonal, no harder than one, and opposite ones cancel" {
  expect holding(["ArrowUp"]).wish(0.5) == Wish.bend_at_middle(vec2(0, -100))
  expect holding(["ArrowLeft", "ArrowRight"]).wish(0.5) is none
  expect holding(["ArrowLeft", "ArrowDown", "ArrowRight"]).wish(0.5)
    == Wish.bend_at_middle(vec2(0, 100))
  diagonal = holding(["ArrowLeft", "ArrowDown"]).wish(0.5)
  expect diagonal is some(:bend_at_middle(stroke)) and (stroke - vec2(-70.7, 70.7)).length() < 0.1
}

test "with Ctrl, Alt or Cmd an arrow is left to the browser, and so is any other key" {
  plain = key("ArrowLeft")
  chord = each(
    KeyEvent { ..plain, ctrl: true },
    KeyEvent { ..plain, alt: true },
    KeyEvent { ..plain, meta: true },
  )
  var arrows = Arrows()
  expect not arrows.press(chord) and not arrows.press(key("Tab")) and arrows.wish(1) is none
  expect arrows.press(plain) and arrows.press(KeyEvent { ..plain, repeat: true })
}

type Key = up | right | shift | meta
type Step = press(Key) | release(Key)

// Pressing a key that's down is a repeat. The model says of each arrow whether it has met Shift or
// Cmd since it went down.
test "an arrow bends the wind only while it's down and has had no other key's help" (
  steps: List<Step>,
) {
  var arrows = Arrows(), down = Map<Key, Set<Key>>()
  for step in steps {
    (:press(pressed) | :release(pressed)) = step
    repeat = step is :press(_) and down.has(pressed)
    if step is :press(_) {
      _ = down.get_or_insert(pressed, Set())
    } else {
      _ = down.swap_remove(pressed)
    }

    now_down = down.keys()
    for other in now_down {
      for met in now_down { down.get_or_insert(other, Set()).add(met) }
    }

    name = ["ArrowUp", "ArrowRight", "Shift", "Meta"][Int(pressed)]
    event = KeyEvent { key: name, repeat, shift: down.has(:shift), meta: down.has(:meta) }
    if step is :press(_) { _ = arrows.press(event) } else { arrows.release(event) }

    counted = down.filter((_, met) => not met.has(:meta) and (event.shift or not met.has(:shift)))
    way = vec2(if counted.has(:right) { 1 } else { 0 }, if counted.has(:up) { -1 } else { 0 })
    expect arrows.wish(1) == way.normalize().map(unit => {
      if event.shift {
        Wish.move_view_at_middle(1, unit * -400)
      } else {
        Wish.bend_at_middle(unit * 200)
      }
    })
  }
}

fn play(edit world: World, arrows: Arrows, seconds: F32, frame_rate: Int) {
  for _ in 0..(seconds * F32(frame_rate)).round().to_int_clamped(0, 10_000) {
    if arrows.wish(1 / F32(frame_rate)) is some(wish) { world.grant(wish) }
    world.advance(1 / F32(frame_rate))
  }
}

// A world that has been following a team in open snow for long enough to have it in the middle.
fn following_in_open_snow(window: Vec2) -> World {
  var world = World(1)
  world.resize(window)
  valley = copy world.valley
  id = valley.ids_out().max_by(id => valley.land.distance_to_rock(valley.team(id).nose()))
    else panic("everyone starts out")
  tap_place(edit world, valley.team(id).middle())
  settle_view(edit world)
  world
}

test "the up arrow blows a followed leader's wind up the screen, in any window and at any frame rate" {
  set_time_limit(4m)
  (window, up) = each((vec2(800, 450), vec2(0, -1)), (vec2(450, 800), vec2(-1, 0)))
  var early = List<Vec2>()
  for frame_rate in [30, 144] {
    var world = following_in_open_snow(window)
    id = world.selected else panic("it has picked a team")
    play(edit world, holding(["ArrowUp"]), 0.5, frame_rate)
    early.push(world.valley.wind.at(world.valley.team(id).nose()))
    play(edit world, holding(["ArrowUp"]), 1.5, frame_rate)
    air = world.valley.wind.at(world.valley.team(id).nose())
    expect air.normalize_or_zero().dot(up) > 0.99 and air.length() > 70
  }

  // It's as strong before it has had time to take full hold, too.
  expect (early[0] - early[1]).length() < 8
}

test "a minute after an arrow is let go, its bend is gone" {
  set_time_limit(4m)
  var world = following_in_open_snow(vec2(800, 450)), arrows = holding(["ArrowUp"])
  play(edit world, arrows, 2, 30)
  (place, bent) = (world.scene().lens.center, copy world.valley.wind)
  arrows.release(key("ArrowUp"))
  play(edit world, arrows, 60, 30)
  var unbent = Valley(1).wind
  unbent.blow_until(ticks.to_seconds(world.valley.tick / 4 * 4))
  expect (bent.at(place) - unbent.at(place)).length() > 60
  expect (world.valley.wind.at(place) - unbent.at(place)).length() < 0.5
}

test "with Shift, the arrows move the view that way, unless it's following a team" {
  window = each(vec2(800, 450), vec2(450, 800))
  var world = World(1), arrows = Arrows()
  world.resize(window)
  world.grant(:move_view(window / 2, 6, Vec2.zero()))
  settle_view(edit world)
  before = world.scene().lens
  _ = arrows.press(key("ArrowRight", shift: true))
  play(edit world, arrows, 0.5, 30)
  settle_view(edit world)
  expect (before.uv_of(world.scene().lens.center) * window - window / 2 - vec2(200, 0)).length() < 1

  var followed = following_in_open_snow(window), untouched = following_in_open_snow(window)
  play(edit followed, arrows, 0.5, 30)
  play(edit untouched, Arrows(), 0.5, 30)
  is_the_same = followed == untouched
  expect is_the_same
}

test "zooming, moving the view and following by keyboard leave the valley as it would have been" {
  set_time_limit(2m)
  var world = World(1), untouched = World(1), arrows = Arrows()
  for _ in 0..3 { world.grant(:move_view_at_middle(1.5, Vec2.zero())) }
  _ = arrows.press(key("Shift", shift: true))
  _ = arrows.press(key("ArrowRight", shift: true))
  play(edit world, arrows, 1, 30)
  arrows.release(key("Shift"))
  _ = arrows.press(KeyEvent { key: "ArrowRight", repeat: true })
  play(edit world, arrows, 1, 30)
  arrows.release(key("ArrowRight"))
  world.grant(:select_nearest)

  view = world.scene().lens
  expect view.size.x < 500 and view.center.x > 900 and view.center.y == 450
  gaps = world.valley.ids_out().map(id => (world.valley.team(id).middle() - view.center).length())
  id = world.selected else panic("it's following a team")
  expect (world.valley.team(id).middle() - view.center).length() == gaps.min()
  play(edit untouched, Arrows(), 2, 30)
  is_the_same = world.valley == untouched.valley
  expect is_the_same
}
