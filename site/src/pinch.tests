// Two fingers, wherever on the page they land.
import shading { Vec2, vec2 }
import test_tabs { BrowserTab, becomes_true, css, wait }
import ./country { Country }
import ./helpers { develop, look, middle_of, open_storm, whole_view }
import ./smell { Smell }

with test_tabs

const short_story = "/?seed=42&kitchen=salmon&out=3"
const phone = vec2(390, 780)
const small_phone = vec2(320, 568)

// Where a finger lands, and where it's lifted.
data Stroke { from: Vec2, to: Vec2 }

// Neither finger moves until both are down.
fn pinch(tab: BrowserTab, first: Stroke, second: Stroke) {
  (main, strokes) = (css("main"), [first, second])
  for k, stroke in strokes {
    tab.finger_down(main, F64(stroke.from.x), F64(stroke.from.y), finger: k + 1)
  }

  for k, stroke in strokes {
    tab.finger_move(main, F64(stroke.to.x), F64(stroke.to.y), finger: k + 1)
  }

  for k in 0..2 { tab.finger_up(finger: k + 1) }
  wait(2s)
}

fn shows_whole_valley(tab: BrowserTab, size: Vec2) -> Bool {
  develop(tab)
  (land, lens) = (Country(42), whole_view(tab, size))
  Smell.all.all(smell => not look(tab, land.lodge(smell), lens).is_snow())
}

fn is_paused(tab: BrowserTab) -> Bool { tab.attribute("Pause", "aria-pressed") == "true" }

fn ending(tab: BrowserTab) -> List<Text> {
  tab.press("h")
  expect becomes_true(2m, () => tab.has_text(css(".count"), "Everyone is home"))
  tab.texts(css("header .count, header .verdict"))
}

const left_alone: List<Text> = ["Everyone is home in 1:27.", "They found their own way."]

test "a pinch with a thumb on the kitchens' row zooms, and leaves the wind alone" {
  set_time_limit(15m)
  finger = Stroke { from: vec2(200, 420), to: vec2(240, 200) }
  thumb = Stroke { from: vec2(190, 705), to: vec2(170, 725) }
  (first, second) = each((finger, thumb), (thumb, finger))
  tab = open_storm(short_story, phone, has_touch: true)
  wait(200ms)
  pinch(tab, first, second)
  expect not shows_whole_valley(tab, phone) and tab.count(css("aside")) == 0
  expect ending(tab) == left_alone
}

test "a pinch with a thumb on Pause zooms, and doesn't pause" {
  set_time_limit(15m)
  tab = open_storm(short_story, small_phone, has_touch: true)
  wait(200ms)
  pause = middle_of(tab.bounding_box("Pause"))
  pinch(tab, Stroke { from: vec2(160, 330), to: vec2(190, 150) }, Stroke { from: pause, to: pause })
  expect not shows_whole_valley(tab, small_phone) and tab.count(css("aside")) == 0
  expect not is_paused(tab)
  expect ending(tab) == left_alone
}

test "a pinch that's all on the buttons zooms the valley in and out, and a tap still pauses" {
  set_time_limit(15m)
  tab = open_storm(short_story, phone, has_touch: true)
  wait(200ms)
  buttons = tab.bounding_boxes(css("button"))
  upper = Stroke { from: vec2(170, 690), to: vec2(110, 530) }
  lower = Stroke { from: vec2(220, 740), to: vec2(280, 760) }
  pinch(tab, upper, lower)
  expect not shows_whole_valley(tab, phone) and tab.bounding_boxes(css("button")) == buttons
  pinch(tab, Stroke { from: upper.to, to: upper.from }, Stroke { from: lower.to, to: lower.from })
  expect shows_whole_valley(tab, phone) and not is_paused(tab)
  tab.tap("Pause")
  expect is_paused(tab)
}
