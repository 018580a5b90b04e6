// What the page's tests share. A seed always plays out the same way, so a test works out where
// something is from a Valley of its own, and then looks there in the page's picture.
import shading { Rgb, Vec2, vec2 }
import test_tabs { BoundingBox, BrowserTab, becomes_true, css, open_blank_tab, wait }
import /test/cards { card_line }
import /test/stories { pixel_of }
import ./camera { Camera }
import ./lens { Lens }
import ./smell { Smell }

pub const window = vec2(960, 540)
pub const phone = vec2(390, 780)
pub const small_phone = vec2(320, 568)

// Left alone, these end in 0:18 and 1:27.
pub const alcors_story = "/?seed=42&out=1"
pub const eddys_story = "/?seed=42&kitchen=salmon&out=3"

// A color on the screen, from 0 to 255.
pub data Seen { r: Int, g: Int, b: Int }

// Opens the page with its drawing turned off, since that's slow.
pub fn open_storm(address: Str = "/", size: Vec2 = window, has_touch: Bool = false) -> BrowserTab {
  tab = open_blank_tab()
  tab.add_gpu()
  if has_touch { tab.add_touch_screen() }
  resize(tab, size)
  tab.set_frame_rate(10)
  tab.visit(address)
  tab.set_gpu_drawing(false)
  tab
}

pub fn resize(tab: BrowserTab, size: Vec2) {
  tab.resize(size.x.to_int_clamped(1, 4000), size.y.to_int_clamped(1, 4000))
}

// These two use the mouse. Their places are in the window's pixels.
pub fn tap(tab: BrowserTab, at: Vec2) { drag(tab, [at]) }

pub fn drag(tab: BrowserTab, path: [Vec2]) {
  for k, at in path {
    tab.point_at(css("main"), F64(at.x), F64(at.y))
    if k == 0 { tab.pointer_down() }
  }

  tab.pointer_up()
}

pub fn is_on(tab: BrowserTab, button: Str) -> Bool {
  match tab.attribute(button, "aria-pressed") {
    some("true") => true
    some("false") => false
    else => panic("that button is neither on nor off")
  }
}

pub fn headline(tab: BrowserTab) -> Text { tab.texts(css(".count")).join("|") }

// The card as test/cards.stet writes it. The color of its dot tells the household.
pub fn shown_card(tab: BrowserTab) -> Text {
  [name] = tab.texts(css("aside h2")) else return "nobody"
  color = tab.attribute(css("aside .dot circle"), "fill")
  smell = Smell.all.first_where(smell => {
    (red, green, blue) = smell.bytes()
    color == "rgb({red} {green} {blue})"
  }) else panic("the dot has no household's color")

  card_line(name, smell, tab.texts(css(".figures li")))
}

// Turns Hurry on, and gives the heading's two sentences once everyone is home.
pub fn hurry_to_the_end(tab: BrowserTab) -> ignorable List<Text> {
  tab.press("h")
  expect becomes_true(2m, () => tab.has_text(css(".count"), "Everyone is home"))
  tab.texts(css("header .count, header .verdict"))
}

// Plays Alcor's story out, and tells from its verdict whether the wind was bent. No bend in these
// tests changes Alcor's time.
pub fn ends_as_bent(tab: BrowserTab) -> Bool {
  expect hurry_to_the_end(tab)[0] == "Everyone is home in 0:18."
  expect becomes_true(10s, () => not tab.has_text(css("header"), "Working out"))
  match tab.texts(css("header .verdict")) {
    ["The same as left alone (0:18)"] => true
    ["They found their own way."] => false
    else => panic("Alcor's story has another verdict")
  }
}

// How the page shows the whole valley, in a window of this size.
pub fn whole_view(tab: BrowserTab, size: Vec2 = window) -> Lens {
  headroom = tab.bounding_box(css(".headroom"))
  var camera = Camera()
  camera.fit(size, vec2(F32(headroom.width), F32(headroom.height)))
  camera.lens(size)
}

pub fn middle_of(box: BoundingBox) -> Vec2 {
  vec2(F32(box.x + box.width / 2), F32(box.y + box.height / 2))
}

// Draws the next two frames.
pub fn develop(tab: BrowserTab) {
  tab.set_gpu_drawing(true)
  wait(200ms)
  tab.set_gpu_drawing(false)
}

// With no lens, these look at the whole valley in the usual window.
pub fn look(tab: BrowserTab, place: Vec2, lens: Lens? = none) -> Seen {
  at = pixel_of(place, lens else whole_view(tab))
  color = tab.color_at(css("canvas"), F64(at.x), F64(at.y))
  Seen { r: color.r, g: color.g, b: color.b }
}

// The darkest of the four pixels round a place, for a thing too thin to be sure of filling one.
pub fn look_closely(tab: BrowserTab, place: Vec2, lens: Lens? = none) -> Seen {
  view = lens else whole_view(tab)
  corners = [vec2(-1, -1), vec2(1, -1), vec2(-1, 1), vec2(1, 1)]
  pixels = corners.map(corner => look(tab, place + corner * (view.pixel / 2), view))
  pixels.min_by(seen => seen.r + seen.g + seen.b) else panic("there are four pixels")
}

// This compares amounts of light, since a trace of white at an edge is a big step in a dark byte.
pub fn Seen.is_near(self, color: Rgb) -> Bool {
  gap = (shading.srgb(u32(@r * 65536 + @g * 256 + @b)) - color).map(shading.abs)
  max(gap.r, max(gap.g, gap.b)) < 0.1
}

// Whether this is white or a pale gray, with no smell's color in it.
pub fn Seen.is_snow(self) -> Bool {
  @r > 180 and max(@r, max(@g, @b)) - min(@r, min(@g, @b)) < 26
}

pub fn Seen.total(self) -> Int { @r + @g + @b }

pub fn Seen.is_dark(self) -> Bool { @total() < 500 }
