// The layouts in style.css, with a mouse and the usual font size. These answer for the rest:
//
//   ending.tests            the same sweep at night, and that the picture shows the uncovered lodges
//   test/panels_fit.mjs     a touch screen and larger fonts, in a few windows
//   slow/every_window.mjs   those, in many more windows
//   test/larger_text.mjs    that the text does grow where there's room
import shading { Vec2, vec2 }
import test_tabs { BoundingBox, BrowserTab, css, wait }
import /test/stories { pixel_of }
import ./country { Country }
import ./helpers { open_storm, phone, resize, whole_view }
import ./lens { Lens }
import ./mind { Habit }
import ./smell { Smell }
import ./team { link }

with test_tabs

test "in any window, the panels fit, and cover neither one another, a followed team nor the village" {
  set_time_limit(20m)
  tab = open_storm(each("/", "/?kitchen=spruce-tea"))
  wait(200ms)
  tab.click(css("button", showing: "spruce tea"))
  wait(200ms)

  // No habit takes more words than this one.
  expect tab.texts(css(".habit")) == [Habit.headlong.description]
  expect layout_faults(tab, :close_up) == []

  // The card stays while the whole valley is shown.
  for _ in 0..8 { tab.press("-") }
  wait(200ms)
  expect layout_faults(tab, :whole_valley) == []
}

// What the page is showing behind its panels.
pub type Backdrop = close_up | whole_valley

// Tries a page that has a card in each window, and says all that's wrong.
pub fn layout_faults(tab: BrowserTab, backdrop: Backdrop) -> List<Text> {
  // Every country is shown the same way, and this one has a lodge almost as far west as can be.
  land = Country(42)
  var faults = List<Text>()
  for window in windows() {
    resize(tab, window)
    for fault in faults_in(tab, window, backdrop, land) {
      faults.push("{window.x} by {window.y}: {fault}")
    }
  }

  faults
}

// The sizes run from the smallest phone's, and lie on both sides of each limit in style.css. The
// first two are common phones.
fn windows() -> List<Vec2> {
  var sizes: List<Vec2> = [vec2(667, 375), vec2(360, 700)]
  for long in [F32(568), 640, 700, 701, 721, 844, 1150, 1151, 1920] {
    for short in [F32(320), 375, 480, 481, 568, 570, 571, 700, 701, 1080] {
      if short <= long { sizes.extend([vec2(long, short), vec2(short, long)]) }
    }
  }

  sizes
}

fn faults_in(tab: BrowserTab, window: Vec2, backdrop: Backdrop, land: Country) -> List<Text> {
  panels = panel_boxes(tab)
  if panels.size != 4 { return ["a panel is missing"] }

  var faults = List<Text>()
  if not panels.all(box => is_inside(box, window)) { faults.push("a panel is cut off") }
  if panels.any(box => panels.count(other => other.overlaps(box)) != 1) {
    faults.push("one panel covers another")
  }

  if backdrop == :close_up and panels.any(box => box.overlaps(room_for_team(window))) {
    faults.push("a panel covers the followed team")
  }

  if backdrop == :whole_valley
      and not covered_lodges(panels, whole_view(tab, window), land).is_empty() {
    faults.push("a panel covers a lodge")
  }

  if headroom_fault(tab, panels[0], window, backdrop) is some(fault) { faults.push(fault) }
  is_phone = min(window.x, window.y) <= 480
  if tab.is_visible(css(".keys")) == is_phone {
    faults.push("the keys should be told of exactly when it's too large for a phone")
  }

  faults
}

// A heading that outgrew its headroom could cover a lodge. An upright window's headroom would grow
// with it instead, and then a new word or card would move the view.
fn headroom_fault(
  tab: BrowserTab,
  heading: BoundingBox,
  window: Vec2,
  backdrop: Backdrop,
) -> Text? {
  if window.y > window.x {
    kept = if window.x <= 480 { 6.25 } else if window.x <= 700 { 7.25 } else { 13.5 }
    height = tab.bounding_box(css(".headroom")).height / rem
    return if height == kept { none } else { "the top row is {height} rems high, and not {kept}" }
  }

  // From close up there's no village to keep clear, and the heading may be narrower and taller.
  if backdrop == :close_up { return none }
  room = tab.bounding_box(css(".headroom"))
  (right, bottom) = (heading.x + heading.width, heading.y + heading.height)
  if right <= room.width and bottom <= room.height { return none }
  "the heading has outgrown its headroom, and reaches {right / rem} by {bottom / rem} rems"
}

const rem = 16.0

// The heading is first.
pub fn panel_boxes(tab: BrowserTab) -> List<BoundingBox> {
  tab.bounding_boxes(css("header, aside, .kitchens, .tools"))
}

// The lodges that a panel covers any part of.
pub fn covered_lodges(panels: [BoundingBox], lens: Lens, land: Country) -> List<Smell> {
  Smell.all.filter(smell => {
    // This takes in the open door's leaves.
    lodge = square(pixel_of(land.lodge(smell), lens), 20 / lens.pixel)
    panels.any(panel => panel.overlaps(lodge))
  })
}

// The square that a followed team keeps within, whichever way it's facing.
fn room_for_team(window: Vec2) -> BoundingBox {
  square(window / 2, link * 5 / Lens(window, zoom: 7).pixel)
}

fn square(middle: Vec2, reach: F32) -> BoundingBox {
  (x, y, half) = (F64(middle.x), F64(middle.y), F64(reach))
  BoundingBox { x: x - half, y: y - half, width: half * 2, height: half * 2 }
}

fn is_inside(box: BoundingBox, window: Vec2) -> Bool {
  0 <= box.x <= F64(window.x) - box.width and 0 <= box.y <= F64(window.y) - box.height
}
