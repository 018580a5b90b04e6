// Two fingers, wherever on the page they land.
import shading { Vec2, vec2 }
import test_tabs { BrowserTab, css, wait }
import ./country { Country }
import ./helpers {
  alcors_story, develop, drag, eddys_story, ends_as_bent, hurry_to_the_end, is_on, look, middle_of,
  open_storm, phone, small_phone, whole_view,
}
import ./smell { Smell }

with test_tabs

// Where a finger lands, and where it's lifted.
data Stroke { from: Vec2, to: Vec2 }

// Neither finger moves until both are down.
fn pinch(tab: BrowserTab, first: Stroke, second: Stroke) {
  (main, strokes) = (css("main"), [first, second])
  for k, stroke in strokes {
    tab.finger_down(main, F64(stroke.from.x), F64(stroke.from.y), finger: k + 1)
  }

  for k, stroke in strokes {
    tab.finger_move(main, F64(stroke.to.x), F64(stroke.to.y), finger: k + 1)
  }

  for k in 0..2 { tab.finger_up(finger: k + 1) }
  wait(2s)
}

fn shows_whole_valley(tab: BrowserTab, size: Vec2) -> Bool {
  develop(tab)
  (land, lens) = (Country(42), whole_view(tab, size))
  Smell.all.all(smell => not look(tab, land.lodge(smell), lens).is_snow())
}

const left_alone: List<Text> = ["Everyone is home in 1:27.", "They found their own way."]

test "a pinch with a thumb on the kitchens' row zooms, and leaves the wind alone" {
  set_time_limit(15m)
  finger = Stroke { from: vec2(200, 420), to: vec2(240, 200) }
  thumb = Stroke { from: vec2(190, 705), to: vec2(170, 725) }
  (first, second) = each((finger, thumb), (thumb, finger))
  tab = open_storm(eddys_story, phone, has_touch: true)
  wait(200ms)
  pinch(tab, first, second)
  expect not shows_whole_valley(tab, phone) and tab.count(css("aside")) == 0
  expect hurry_to_the_end(tab) == left_alone
}

test "a pinch with a thumb on Pause zooms, and doesn't pause" {
  set_time_limit(15m)
  tab = open_storm(eddys_story, small_phone, has_touch: true)
  wait(200ms)
  pause = middle_of(tab.bounding_box("Pause"))
  pinch(tab, Stroke { from: vec2(160, 330), to: vec2(190, 150) }, Stroke { from: pause, to: pause })
  expect not shows_whole_valley(tab, small_phone) and tab.count(css("aside")) == 0
  expect not is_on(tab, "Pause")
  expect hurry_to_the_end(tab) == left_alone
}

test "a pinch that's all on the buttons zooms the valley in and out, and a tap still pauses" {
  set_time_limit(15m)
  tab = open_storm(eddys_story, phone, has_touch: true)
  wait(200ms)
  buttons = tab.bounding_boxes(css("button"))
  upper = Stroke { from: vec2(170, 690), to: vec2(110, 530) }
  lower = Stroke { from: vec2(220, 740), to: vec2(280, 760) }
  pinch(tab, upper, lower)
  expect not shows_whole_valley(tab, phone) and tab.bounding_boxes(css("button")) == buttons
  pinch(tab, Stroke { from: upper.to, to: upper.from }, Stroke { from: lower.to, to: lower.from })
  expect shows_whole_valley(tab, phone) and not is_on(tab, "Pause")
  tab.tap("Pause")
  expect is_on(tab, "Pause")
}

test "a finger that moves on the picture is a drag until a second one lands" {
  set_time_limit(15m)
  tab = open_storm(alcors_story, phone, has_touch: true)
  wait(200ms)
  main = css("main")
  tab.finger_down(main, 200.0, 560.0)
  tab.finger_move(main, 260.0, 560.0)
  tab.finger_down(main, 190.0, 705.0, finger: 2)
  tab.finger_move(main, 290.0, 460.0)
  tab.finger_move(main, 170.0, 725.0, finger: 2)
  for finger in [1, 2] { tab.finger_up(finger: finger) }
  expect ends_as_bent(tab)
}

// A followed team's mark grows with the view, so this needs no picture.
fn mark_size(tab: BrowserTab) -> F64 { tab.bounding_box(css(".mark .edge")).width }

// Follows Alcor, who is home in 0:18, from far enough out that following it afresh would show.
fn open_paused_story() -> BrowserTab {
  tab = open_storm(alcors_story, phone, has_touch: true)
  for key in ["p", "f", "-", "-"] { tab.press(key) }
  wait(2s)
  tab
}

// One place on each kind of thing that the page has, and on each command.
fn landing_places(tab: BrowserTab) -> List<Vec2> {
  parts = ["canvas", "header", "aside", ".kitchens li:first-child :disabled", ".kitchens :enabled"]
  boxes = parts.map(part => tab.bounding_box(css(part))) + tab.bounding_boxes(css(".tools button"))
  tools = tab.bounding_box(css(".tools"))
  boxes.map(box => middle_of(box)) + [vec2(F32(tools.x + 2), F32(tools.y + 10))]
}

fn expect_untouched(tab: BrowserTab) {
  expect is_on(tab, "Pause") and not is_on(tab, "Hurry")
  expect tab.address() == alcors_story and tab.texts(css("aside h2")) == ["Alcor"]
  tab.press("p")
  expect not ends_as_bent(tab)
}

// Each pinch zooms out by as much as + then zooms in, and the view has time to glide part way.
test "two fingers zoom wherever they land, and neither press a button nor bend the wind" {
  set_time_limit(20m)
  tab = open_paused_story()
  (main, places) = (css("main"), landing_places(tab))
  for first in places {
    for second in places.filter(place => (place - first).length() > 80) {
      before = mark_size(tab)
      end = first.mix(second, F32(1) / 1.5)
      tab.finger_down(main, F64(first.x), F64(first.y))
      tab.finger_down(main, F64(second.x), F64(second.y), finger: 2)
      tab.finger_move(main, F64(end.x), F64(end.y), finger: 2)
      tab.finger_up(finger: 2)
      tab.finger_up()
      wait(300ms)
      expect (first, second, 1.15 < before / mark_size(tab) < 1.5) == (first, second, true)
      tab.press("+")
      wait(300ms)
    }
  }

  expect_untouched(tab)
}

test "a second finger that only taps presses nothing, and stops the first from bending the wind" {
  set_time_limit(15m)
  tab = open_paused_story()
  (main, before) = (css("main"), mark_size(tab))
  for place in landing_places(tab) {
    tab.finger_down(main, 100.0, 300.0)
    tab.finger_down(main, F64(place.x), F64(place.y), finger: 2)
    tab.finger_up(finger: 2)
    tab.finger_move(main, 100.0, 200.0)
    tab.finger_up()
    wait(100ms)
    expect (mark_size(tab) - before).abs() < 1
  }

  expect_untouched(tab)
}

test "an arrow doesn't bend the wind during a pinch" {
  set_time_limit(15m)
  tab = open_paused_story()
  tab.finger_down(css("main"), 100.0, 300.0)
  tab.finger_down(css("main"), 200.0, 300.0, finger: 2)
  tab.key_down("left")
  wait(200ms)
  tab.finger_up(finger: 2)
  wait(200ms)
  tab.key_up("left")
  tab.finger_up()
  expect_untouched(tab)
}

test "a finger or a mouse that slides off the buttons does nothing" {
  set_time_limit(15m)
  tab = open_paused_story()
  (main, before) = (css("main"), mark_size(tab))
  for place in tab.bounding_boxes(css("button")).map(box => middle_of(box)) {
    tab.finger_down(main, F64(place.x), F64(place.y))
    tab.finger_move(main, 200.0, 300.0)
    tab.finger_up()
    drag(tab, [place, vec2(200, 300)])
  }

  wait(300ms)
  expect (mark_size(tab) - before).abs() < 1
  expect_untouched(tab)
}

// A browser gives a pinch on a trackpad as the wheel with Ctrl held.
test "a pinch on a trackpad zooms the valley, wherever the pointer is" {
  set_time_limit(15m)
  tab = open_paused_story()
  tab.key_down("ctrl")
  for part in ["canvas", ".kitchens", ".tools"] {
    before = mark_size(tab)
    tab.scroll_by(css(part), 0, -20)
    wait(2s)
    expect (part, mark_size(tab) > before + 1) == (part, true)
  }
}

test "a click that slips a little still presses its button" {
  set_time_limit(8m)
  tab = open_storm()
  wait(200ms)
  tab.point_at("Pause", 10.0, 16.0)
  tab.pointer_down()
  tab.point_at("Pause", 20.0, 16.0)
  tab.pointer_up()
  expect is_on(tab, "Pause")
}
