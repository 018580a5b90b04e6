import test_tabs { css, wait }
import ./helpers { open_storm, valley_after }
import ./lens
import ./names

with test_tabs

test "the wheel zooms, and a drag with Shift moves the view" {
  set_time_limit(8m)
  tab = open_storm()
  tab.press("p")
  wait(200ms)
  for _ in 0..10 { tab.scroll_by(css("canvas"), 0, -1000) }
  wait(3s)

  // At the closest zoom a pace is 7.2 pixels. Four drags bring a team to the middle of the window.
  model = valley_after(0)
  aside = model.ids_out().filter(id => (model.team(id).middle() - lens.middle).length() > 80)
  id = aside.min_by(id => (model.team(id).middle() - lens.middle).length())
    else panic("everyone is out")
  drag = (lens.middle - model.team(id).middle()) * (7.2 / 4)
  tab.key_down("shift")
  for _ in 0..4 {
    tab.point_at(css("canvas"), 480.0, 270.0)
    tab.pointer_down()
    tab.point_at(css("canvas"), F64(480 + drag.x), F64(270 + drag.y))
    tab.pointer_up()
  }

  tab.key_up("shift")
  wait(3s)
  expect tab.count(css("aside")) == 0
  tab.point_at(css("canvas"), 480.0, 270.0)
  tab.pointer_down()
  tab.pointer_up()
  wait(200ms)
  expect tab.texts(css("aside h2")) == [names.leader(id.smell, id.number)]
}
