// Where a person is looking. The view glides toward wherever it's been sent.
import shading { Vec2, clamp, exp, vec2 }
import ./field
import ./lens { Lens, middle }

const closest_zoom: F32 = 12

pub type Camera { center: Vec2 = middle, zoom: F32 = 1, goal: Vec2 = middle, goal_zoom: F32 = 1 }

pub fn Camera.new() -> Camera { Camera {} }

pub fn Camera.lens(self, window: Vec2) -> Lens { Lens(window, center: @center, zoom: @zoom) }

pub fn Camera.zoom_to(edit self, zoom: F32) { @goal_zoom = clamp(zoom, 1, closest_zoom) }

// A close view can be centered almost anywhere in the country, and the widest only on its middle.
pub fn Camera.aim(edit self, at: Vec2) {
  margin = middle / @goal_zoom.powi(2)
  @goal = at.max(margin).min(vec2(field.width, field.height) - margin)
}

// Zooms so that one place stays where it is in the window, and then slides the country by `shift`.
pub fn Camera.zoom_about(edit self, place: Vec2, scale: F32, shift: Vec2) {
  before = @goal_zoom
  @zoom_to(before * scale)
  @aim(place + (@goal - place) * (before / @goal_zoom) - shift)
}

pub fn Camera.glide(edit self, seconds: F32) {
  progress = 1 - exp(seconds * -4)
  @center = @center.mix(@goal, progress)

  // Easing the view's width, and not its zoom, keeps the goal in sight all the way there.
  @zoom = 1 / shading.mix(1 / @zoom, 1 / @goal_zoom, progress)
}

test "zooming keeps the place under the pointer still, and zooming out shows everything" {
  var camera = Camera()
  (window, place) = (vec2(1600, 900), vec2(400, 225))
  camera.zoom_about(place, 4, Vec2.zero())
  camera.glide(each(F32(0.1), 100))
  expect (camera.lens(window).uv_of(place) - 0.25).length() < 0.001 and camera.zoom > 1.2
  camera.zoom_about(vec2(0, 0), 0.01, Vec2.zero())
  camera.glide(100)
  expect camera.lens(window) == Lens(window)
}
