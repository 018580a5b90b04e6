// Where a person is looking. The view glides toward wherever it's been sent.
import shading { Vec2, clamp, exp, vec2 }
import ./country { village_edge }
import ./field
import ./lens { Lens, middle }

const closest_zoom: F32 = 12

// The widest view is the one that shows the whole valley.
pub type Camera {
  center: Vec2 = middle,
  zoom: F32 = 1,
  goal: Vec2 = middle,
  goal_zoom: F32 = 1,
  widest_center: Vec2 = middle,
  widest_zoom: F32 = 1,
}

pub fn Camera.new() -> Camera { Camera {} }

pub fn Camera.lens(self, window: Vec2) -> Lens { Lens(window, center: @center, zoom: @zoom) }

// If the whole valley was being shown, it still is. A closer view stays where it was.
pub fn Camera.fit(edit self, window: Vec2, headroom: F32) {
  widest = widest_view(window, headroom)
  if widest == (@widest_center, @widest_zoom) { return }

  // Zooming in and out again may not come to quite the same number.
  was_widest = @goal_zoom < @widest_zoom * 1.01
  (@widest_center, @widest_zoom) = widest
  if was_widest or @goal_zoom < @widest_zoom {
    @draw_back()
    (@center, @zoom) = widest
  }
}

// A tall window has the village at its top, where `headroom` pixels are kept for the panels. So the
// valley is moved down and shrunk, just enough to fit from the village on into what's left.
fn widest_view(window: Vec2, headroom: F32) -> (Vec2, F32) {
  plain = Lens(window)
  if not plain.is_turned { return (middle, 1) }

  // The panels can fill a tiny window, and the valley has to go somewhere.
  room = max(window.y - headroom, window.y / 2)
  pixel = max(plain.pixel, (field.width - village_edge) / room)
  east = min(middle.x, village_edge + (room - window.y / 2) * pixel)
  (vec2(east, middle.y), plain.pixel / pixel)
}

pub fn Camera.draw_back(edit self) { (@goal, @goal_zoom) = (@widest_center, @widest_zoom) }

pub fn Camera.zoom_to(edit self, zoom: F32) { @goal_zoom = clamp(zoom, @widest_zoom, closest_zoom) }

// A close view can be centered almost anywhere in the country, and the widest in only one place.
pub fn Camera.aim(edit self, at: Vec2) {
  (corner, freedom) = (vec2(field.width, field.height), (@goal_zoom / @widest_zoom).powi(2))
  @goal = at.max(@widest_center / freedom).min(corner - (corner - @widest_center) / freedom)
}

// Zooms so that one place stays where it is in the window, and then slides the country by `shift`.
pub fn Camera.zoom_about(edit self, place: Vec2, scale: F32, shift: Vec2) {
  before = @goal_zoom
  @zoom_to(before * scale)
  @aim(place + (@goal - place) * (before / @goal_zoom) - shift)
}

pub fn Camera.glide(edit self, seconds: F32) {
  progress = 1 - exp(seconds * -4)
  @center = @center.mix(@goal, progress)

  // Easing the view's width, and not its zoom, keeps the goal in sight all the way there.
  @zoom = 1 / shading.mix(1 / @zoom, 1 / @goal_zoom, progress)
}
