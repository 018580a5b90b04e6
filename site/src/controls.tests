import shading { vec2 }
import test_tabs { css, wait }
import /test/stories { pixel_of, valley_after }
import ./country { Country }
import ./helpers {
  alcors_story, develop, drag, ends_as_bent, is_on, look, middle_of, open_storm, tap, whole_view,
}
import ./lens
import ./names
import ./smell { Smell }

with test_tabs

test "the wheel zooms, and a drag with Shift moves the view" {
  set_time_limit(8m)
  tab = open_storm()
  tab.press("p")
  wait(200ms)
  for _ in 0..10 { tab.scroll_by(css("canvas"), 0, -1000) }
  wait(3s)

  // At the closest zoom a pace is 7.2 pixels. Four drags bring a team to the middle of the window.
  (model, center) = (valley_after(0), whole_view(tab).center)
  aside = model.ids_out().filter(id => (model.team(id).middle() - center).length() > 80)
  id = aside.min_by(id => (model.team(id).middle() - center).length()) else panic("everyone is out")
  (middle, stroke) = (helpers.window / 2, (center - model.team(id).middle()) * (7.2 / 4))
  tab.key_down("shift")
  for _ in 0..4 { drag(tab, [middle, middle + stroke]) }
  tab.key_up("shift")
  wait(3s)
  expect tab.count(css("aside")) == 0
  tap(tab, middle)
  wait(200ms)
  expect tab.texts(css("aside h2")) == [names.leader(id.smell, id.number)]
}

// With one finger throughout, this is the stroke in app.tests that carries a smell north.
test "the finger that's left after a pinch doesn't bend the wind" {
  set_time_limit(8m)
  land = Country(1)
  door =
    Smell.all.map(smell => land.door(smell)).min_by(at => at.y) else panic("there are no doors")
  tab = open_storm(has_touch: true)
  wait(200ms)
  (canvas, x) = (css("canvas"), F64(pixel_of(door, whole_view(tab)).x))
  tab.finger_down(canvas, x, 260.0)
  tab.finger_down(canvas, x + 200.0, 260.0, finger: 2)
  tab.finger_move(canvas, x + 100.0, 260.0, finger: 2)
  tab.finger_up(finger: 2)
  tab.finger_move(canvas, x, 20.0)
  tab.finger_up()
  wait(2s)
  develop(tab)
  north_of_village = List.filled_by(50, k => door + vec2(F32(k) * 2 - 20, -110))
  expect north_of_village.all(place => look(tab, place).is_snow())
}

fn is_reddened(seen: helpers.Seen) -> Bool { seen.r > seen.b + 10 }

// The cranberries' smell doesn't get west of their lodge unless the wind there is bent.
test "the left arrow blows a smell west, until it's let go or the page loses the focus" {
  set_time_limit(32m)
  tab = open_storm()
  tab.press("p")
  for _ in 0..10 { tab.scroll_by(css("canvas"), 0, -1000) }
  wait(3s)

  // At the closest zoom, this moves the view 611 paces, to the village.
  tab.key_down("shift")
  tab.key_down("left")
  wait(11s)
  tab.key_up("left")
  tab.key_up("shift")
  wait(2s)
  tab.press("p")
  view = lens.Lens(helpers.window, center: vec2(189, whole_view(tab).center.y), zoom: 12)
  upwind = List.filled_by(20, k => vec2(172, F32(k) + 414))
  for loses_focus in [true, false] {
    tab.key_down("left")
    wait(3s)
    develop(tab)
    expect upwind.any(place => is_reddened(look(tab, place, view)))

    if loses_focus {
      tab.hide()
      tab.show()
    } else {
      tab.key_up("left")
    }

    wait(14s)
    develop(tab)
    expect not upwind.any(place => is_reddened(look(tab, place, view)))
    if loses_focus { tab.key_up("left") }
  }
}

test "a drag that's let go over Pause bends the wind, and doesn't pause" {
  set_time_limit(15m)
  tab = open_storm(alcors_story)
  wait(200ms)
  drag(tab, [vec2(800, 400), middle_of(tab.bounding_box("Pause"))])
  expect not is_on(tab, "Pause") and ends_as_bent(tab)
}

test "the browser's menu stops an arrow that's held" {
  set_time_limit(15m)
  opens_menu = each(true, false)
  tab = open_storm(alcors_story)
  wait(200ms)
  tab.key_down("left")
  if opens_menu { tab.right_click(css("canvas")) }
  wait(1s)
  tab.key_up("left")
  expect ends_as_bent(tab) == not opens_menu
}
