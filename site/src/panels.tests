import shading { Vec2, vec2 }
import test_tabs { BoundingBox, css, wait }
import /test/stories { pixel_of, valley_after }
import ./country { Country }
import ./helpers { headline, middle_of, open_storm, tap, whole_view }
import ./lens { Lens }
import ./mind { Habit }
import ./names
import ./smell { Smell }
import ./team { link }

with test_tabs

test "the page counts the teams that are out, and the pots on each stove" {
  set_time_limit(8m)
  tab = open_storm(size: vec2(1280, 720))
  wait(300ms)
  expect headline(tab) == "288 of 288 teams still out"
  expect tab.texts(css(".kitchens small")) == List.filled(8, "36 out, 1 pot")
  expect tab.texts(css(".smell"))[..2] == ["woodsmoke", "wet wool"]

  var model = valley_after(0)
  while model.teams_out() == 288 { model.step() }
  expect test_tabs.becomes_true(1m, () => headline(tab) == "287 of 288 teams still out")
  for place, household in model.households {
    tally = if household.opened_at is none { "36 out, 1 pot" } else { "35 out, 2 pots" }
    expect tab.texts(css(".kitchens small"))[place] == tally
  }
}

test "the page tells of the keys" {
  set_time_limit(8m)
  tab = open_storm()
  wait(200ms)
  expect tab.texts(css(".keys > span")) == [
    "Arrow keys bend it too, or with Shift move the view.",
    "+ and - zoom. T follows the nearest team.",
  ]
}

test "a kitchen's button introduces its farthest leader, and a tap any other" {
  set_time_limit(8m)
  tab = open_storm()
  wait(200ms)
  tab.click(css("button", showing: "salmon"))
  wait(100ms)
  model = valley_after(0)
  distances =
    model.households[3].teams.map(team => (team.nose() - model.land.door(:salmon)).length())
  farthest =
    distances.find_where(distance => distance == distances.max()) else panic("it has teams")
  habit = model.households[3].teams[farthest].mind.habit
  expect tab.texts(css("aside h2")) == [names.leader(:salmon, farthest)]
  expect tab.texts(css("aside p")) == [habit.description, "Casting about for salmon."]

  tab.reload()
  tab.set_gpu_drawing(false)
  wait(200ms)
  tap(tab, pixel_of(model.households[0].teams[0].middle(), whole_view(tab)))
  wait(100ms)
  expect tab.texts(css("aside h2")) == ["Ember"]
}

test "the card has a leader's figures, which a screen reader isn't told as they change" {
  set_time_limit(8m)
  tab = open_storm("/?seed=42")
  tab.press("p")
  tab.press("f")
  wait(200ms)
  expect tab.texts(css("aside h2")) == ["Sockeye"]
  expect tab.texts(css(".figures li")) == ["Out 0:00", "1,463 paces from the door", "no finds"]

  announced = css("[role=status], [role=alert], [role=timer], [role=log], [aria-live]")
  said = tab.texts(announced)
  tab.press("p")
  wait(1.5s)
  expect tab.texts(css(".figures li"))[0] == "Out 0:01"
  expect tab.texts(announced) == said and said.has("Casting about for salmon.")
}

test "on a phone that's on its side, the leader's card doesn't cover the leader" {
  set_time_limit(8m)
  tab = open_storm(size: vec2(667, 375))
  tab.press("f")
  wait(200ms)
  leader = BoundingBox { x: 333, y: 187, width: 1, height: 1 }
  expect not tab.bounding_box(css("aside")).overlaps(leader)
}

// The square that a followed team keeps within, whichever way it's facing.
fn room_for_team(window: Vec2) -> BoundingBox {
  reach = F64(link * 5 / Lens(window, zoom: 7).pixel)
  (x, y) = (F64(window.x) / 2, F64(window.y) / 2)
  BoundingBox { x: x - reach, y: y - reach, width: reach * 2, height: reach * 2 }
}

test "in any window, the panels fit, and cover neither one another, a followed team nor the village" {
  set_time_limit(20m)
  tab = open_storm(each("/", "/?kitchen=spruce-tea"))
  wait(200ms)
  tab.click(css("button", showing: "spruce tea"))
  wait(200ms)

  // No habit takes more words than this one.
  expect tab.texts(css(".habit")) == [Habit.headlong.description]
  expect crowded_windows(tab, true) == []

  // The card stays while the whole valley is shown.
  for _ in 0..8 { tab.press("-") }
  wait(200ms)
  expect crowded_windows(tab, false) == []
}

// If a team `is_close`, it's being followed from close up, and otherwise the whole valley is shown.
// The sizes run from the smallest phone's, and lie on both sides of each limit in style.css.
pub fn crowded_windows(tab: test_tabs.BrowserTab, is_close: Bool) -> List<(Int, Int)> {
  // Every country is shown the same way, and this one has a lodge almost as far west as can be.
  land = Country(42)
  var crowded = List<(Int, Int)>()
  for long in [568, 640, 700, 701, 721, 844, 1150, 1151, 1920] {
    for short in [320, 375, 480, 481, 568, 570, 571, 700, 701, 1080].filter(side => side <= long) {
      for (width, height) in [(long, short), (short, long)] {
        tab.resize(width, height)
        window = vec2(F32(width), F32(height))
        panels = tab.bounding_boxes(css("header, aside, .kitchens, .tools"))
        hides_lodge = not is_close and not covered_lodges(tab, window, land).is_empty()
        if hides_lodge or not is_tidy(panels, window, is_close) { crowded.push((width, height)) }

        // If the top row outgrew the room that's kept for it, a new word or card would move the
        // view.
        if height > width {
          kept = if width <= 480 { 100.0 } else if width <= 700 { 116.0 } else { 216.0 }
          expect (width, height, tab.bounding_box(css(".headroom")).height) == (width, height, kept)
        } else if not is_close {
          (room, heading) = (tab.bounding_box(css(".headroom")), panels[0])
          fits =
            heading.x + heading.width <= room.width and heading.y + heading.height <= room.height
          expect (width, height, fits) == (width, height, true)
        }

        // Only a window that's too large for a phone's has to tell of the keys.
        expect tab.is_visible(css(".keys")) == (short > 480)
      }
    }
  }

  crowded
}

// The lodges that a panel covers any part of, when the whole valley is shown.
pub fn covered_lodges(tab: test_tabs.BrowserTab, window: Vec2, land: Country) -> List<Smell> {
  lens = whole_view(tab, window)
  panels = tab.bounding_boxes(css("header, aside, .kitchens, .tools"))

  // This takes in the open door's leaves.
  reach = F64(20 / lens.pixel)
  Smell.all.filter(smell => {
    at = pixel_of(land.lodge(smell), lens)
    box = BoundingBox {
      x: F64(at.x) - reach,
      y: F64(at.y) - reach,
      width: reach * 2,
      height: reach * 2,
    }

    panels.any(panel => panel.overlaps(box))
  })
}

fn is_tidy(panels: [BoundingBox], window: Vec2, is_close: Bool) -> Bool {
  panels.size == 4 and panels.all(box => {
    0 <= box.x <= F64(window.x) - box.width
      and 0 <= box.y <= F64(window.y) - box.height
      and panels.count(other => other.overlaps(box)) == 1
      and not (is_close and box.overlaps(room_for_team(window)))
  })
}

test "both pointers are beside the followed team, and lie over every panel" {
  set_time_limit(8m)
  (size, village) = each((vec2(568, 320), vec2(-1, 0)), (vec2(320, 568), vec2(0, -1)))
  tab = open_storm("/?seed=42", size)
  tab.press("p")
  tab.press("f")
  wait(2s)
  mark = tab.bounding_box(css(".mark .edge"))
  panels = tab.bounding_boxes(css("header, aside, .kitchens, .tools"))
  for name in ["The way to its door", "The way to its ribbon"] {
    pointer = tab.bounding_box(test_tabs.role(:img, name))
    offset = middle_of(pointer) - middle_of(mark)
    expect 15 < offset.length() < 60 and offset.normalize_or_zero().dot(village) > 0.7
    expect not panels.any(panel => panel.overlaps(pointer))
  }

  // From farther out a team can be under a panel, so the pointers are drawn after them all.
  expect tab.count(css("header ~ aside ~ footer ~ .pointers > g")) == 2
  tab.press("escape")
  wait(100ms)
  expect tab.count(css(".mark, .pointers")) == 0
}
