import shading { vec2 }
import test_tabs { css, wait }
import /test/stories { pixel_of, valley_after }
import ./helpers { headline, middle_of, open_storm, tap, whole_view }
import ./layout { panel_boxes }
import ./names

with test_tabs

test "the page counts the teams that are out, and the pots on each stove" {
  set_time_limit(8m)
  tab = open_storm(size: vec2(1280, 720))
  wait(300ms)
  expect headline(tab) == "288 of 288 teams still out"
  expect tab.texts(css(".kitchens small")) == List.filled(8, "36 out, 1 pot")
  expect tab.texts(css(".smell"))[..2] == ["woodsmoke", "wet wool"]

  var model = valley_after(0)
  while model.teams_out() == 288 { model.step() }
  expect test_tabs.becomes_true(1m, () => headline(tab) == "287 of 288 teams still out")
  for place, household in model.households {
    tally = if household.opened_at is none { "36 out, 1 pot" } else { "35 out, 2 pots" }
    expect tab.texts(css(".kitchens small"))[place] == tally
  }
}

test "the page tells of the keys" {
  set_time_limit(8m)
  tab = open_storm()
  wait(200ms)
  expect tab.texts(css(".keys > span")) == [
    "Arrow keys bend it too, or with Shift move the view.",
    "+ and - zoom. T follows the nearest team.",
  ]
}

test "a kitchen's button introduces its farthest leader, and a tap any other" {
  set_time_limit(8m)
  tab = open_storm()
  wait(200ms)
  tab.click(css("button", showing: "salmon"))
  wait(100ms)
  model = valley_after(0)
  distances =
    model.households[3].teams.map(team => (team.nose() - model.land.door(:salmon)).length())
  farthest =
    distances.find_where(distance => distance == distances.max()) else panic("it has teams")
  habit = model.households[3].teams[farthest].mind.habit
  expect tab.texts(css("aside h2")) == [names.leader(:salmon, farthest)]
  expect tab.texts(css("aside p")) == [habit.description, "Casting about for salmon."]

  tab.reload()
  tab.set_gpu_drawing(false)
  wait(200ms)
  tap(tab, pixel_of(model.households[0].teams[0].middle(), whole_view(tab)))
  wait(100ms)
  expect tab.texts(css("aside h2")) == ["Ember"]
}

test "the card has a leader's figures, which a screen reader isn't told as they change" {
  set_time_limit(8m)
  tab = open_storm("/?seed=42")
  tab.press("p")
  tab.press("f")
  wait(200ms)
  expect tab.texts(css("aside h2")) == ["Sockeye"]
  expect tab.texts(css(".figures li")) == ["Out 0:00", "1,463 paces from the door", "no finds"]

  announced = css("[role=status], [role=alert], [role=timer], [role=log], [aria-live]")
  said = tab.texts(announced)
  tab.press("p")
  wait(1.5s)
  expect tab.texts(css(".figures li"))[0] == "Out 0:01"
  expect tab.texts(announced) == said and said.has("Casting about for salmon.")
}

test "both pointers are beside the followed team, and lie over every panel" {
  set_time_limit(8m)
  (size, village) = each((vec2(568, 320), vec2(-1, 0)), (vec2(320, 568), vec2(0, -1)))
  tab = open_storm("/?seed=42", size)
  tab.press("p")
  tab.press("f")
  wait(2s)
  mark = tab.bounding_box(css(".mark .edge"))
  panels = panel_boxes(tab)
  for name in ["The way to its door", "The way to its ribbon"] {
    pointer = tab.bounding_box(test_tabs.role(:img, name))
    offset = middle_of(pointer) - middle_of(mark)
    expect 15 < offset.length() < 60 and offset.normalize_or_zero().dot(village) > 0.7
    expect not panels.any(panel => panel.overlaps(pointer))
  }

  // From farther out a team can be under a panel, so the pointers are drawn after them all.
  expect tab.count(css("header ~ aside ~ footer ~ .pointers > g")) == 2
  tab.press("escape")
  wait(100ms)
  expect tab.count(css(".mark, .pointers")) == 0
}
