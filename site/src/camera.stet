// Where a person is looking. The view glides toward wherever it's been sent.
import shading { Vec2, clamp, exp, vec2 }
import ./country { village_corner }
import ./field
import ./lens { Lens, middle }

const closest_zoom: F32 = 12

// The widest view is the one that shows the whole valley.
pub type Camera {
  center: Vec2 = middle,
  zoom: F32 = 1,
  goal: Vec2 = middle,
  goal_zoom: F32 = 1,
  widest_center: Vec2 = middle,
  widest_zoom: F32 = 1,
}

pub fn Camera.new() -> Camera { Camera {} }

pub fn Camera.lens(self, window: Vec2) -> Lens { Lens(window, center: @center, zoom: @zoom) }

// Zooming in and out again may not come to quite the same number.
pub fn Camera.is_widest(self) -> Bool { @goal_zoom < @widest_zoom * 1.01 }

// If the whole valley was being shown, it still is. A closer view stays where it was.
pub fn Camera.fit(edit self, window: Vec2, headroom: Vec2) {
  widest = widest_view(window, headroom)
  if widest == (@widest_center, @widest_zoom) { return }

  was_widest = @is_widest()
  (@widest_center, @widest_zoom) = widest
  if was_widest or @goal_zoom < @widest_zoom {
    @draw_back()
    (@center, @zoom) = widest
  }
}

// `headroom` is the size of the window's top left corner that's kept for the panels. The village is
// at the top of a tall window, so the valley moves east, which is down. In a wide one it moves east
// or south, whichever shrinks it less, or else moves it less.
fn widest_view(window: Vec2, headroom: Vec2) -> (Vec2, F32) {
  plain = Lens(window)
  (pixels, kept) = (plain.turn(window), plain.turn(headroom))
  east = make_room(field.width, village_corner.x, pixels.x, kept.x, plain.pixel)
  south = make_room(field.height, village_corner.y, pixels.y, kept.y, plain.pixel)
  if plain.is_turned or (east.pixel, east.shift) <= (south.pixel, south.shift) {
    (middle - vec2(east.shift, 0), plain.pixel / east.pixel)
  } else {
    (middle - vec2(0, south.shift), plain.pixel / south.pixel)
  }
}

// The width of a pixel, and how far the valley is from the window's middle. Both are in paces.
data Fit { pixel: F32, shift: F32 }

// Along one axis, this shrinks and moves the valley just enough to fit, from the village on, into
// the pixels that aren't `kept`.
fn make_room(valley: F32, village: F32, pixels: F32, kept: F32, plain_pixel: F32) -> Fit {
  // The panels can fill a tiny window, and the valley has to go somewhere.
  room = max(pixels - kept, pixels / 2)
  pixel = max(plain_pixel, (valley - village) / room)
  Fit { pixel, shift: max(valley / 2 - village - (room - pixels / 2) * pixel, 0) }
}

pub fn Camera.draw_back(edit self) { (@goal, @goal_zoom) = (@widest_center, @widest_zoom) }

pub fn Camera.zoom_to(edit self, zoom: F32) { @goal_zoom = clamp(zoom, @widest_zoom, closest_zoom) }

// A close view can be centered almost anywhere in the country, and the widest in only one place.
pub fn Camera.aim(edit self, at: Vec2) {
  (corner, freedom) = (vec2(field.width, field.height), (@goal_zoom / @widest_zoom).powi(2))
  @goal = at.max(@widest_center / freedom).min(corner - (corner - @widest_center) / freedom)
}

// Zooms so that one place stays where it is in the window, and then slides the country by `shift`.
pub fn Camera.zoom_about(edit self, place: Vec2, scale: F32, shift: Vec2) {
  before = @goal_zoom
  @zoom_to(before * scale)
  @aim(place + (@goal - place) * (before / @goal_zoom) - shift)
}

pub fn Camera.glide(edit self, seconds: F32) {
  progress = 1 - exp(seconds * -4)
  @center = @center.mix(@goal, progress)

  // Easing the view's width, and not its zoom, keeps the goal in sight all the way there.
  @zoom = 1 / shading.mix(1 / @zoom, 1 / @goal_zoom, progress)
}
