import ./country { Country }
import ./smell { Smell }

test "zooming keeps the place under the pointer still, and zooming out shows everything" {
  var camera = Camera()
  (window, place) = (vec2(1600, 900), vec2(400, 225))
  camera.zoom_about(place, 4, Vec2.zero())
  camera.glide(each(F32(0.1), 100))
  expect (camera.lens(window).uv_of(place) - 0.25).length() < 0.001 and camera.zoom > 1.2
  camera.zoom_about(vec2(0, 0), 0.01, Vec2.zero())
  camera.glide(100)
  expect camera.lens(window) == Lens(window)
}

const phone = vec2(320, 568)
const heading = vec2(300, 100)

fn fitted(window: Vec2, headroom: Vec2) -> Camera {
  var camera = Camera()
  camera.fit(window, headroom)
  camera
}

test "a tall window has the village below the headroom, and the rest of the valley in sight" (
  wider: u8,
  taller: u8,
  headroom: u8,
) {
  width = 320 + F32(wider) * 4
  window = vec2(width, max(width + 1, 568) + F32(taller) * 4)
  lens = fitted(window, vec2(width, F32(headroom))).lens(window)
  (northwest, southeast) = (lens.uv_of(vec2(village_corner.x, 0)), lens.uv_of(vec2(1600, 900)))
  expect northwest.y * window.y > F32(headroom) - 0.01 and northwest.x > -0.0001
  expect southeast.x < 1.0001 and southeast.y < 1.0001

  // It's no smaller than it has to be.
  expect southeast.x > 0.9999 or southeast.y > 0.9999
}

test "a wide window has the village beside or below the headroom, and all the valley in sight" (
  wider: u8,
  taller: u8,
  headroom: (u8, u8),
) {
  height = 320 + F32(taller) * 2
  window = vec2(max(height, 568) + F32(wider) * 6, height)
  kept = vec2(F32(headroom.0), F32(headroom.1)) / 255 * (window / 2)
  lens = fitted(window, kept).lens(window)
  (northwest, southeast) = (lens.uv_of(Vec2.zero()), lens.uv_of(vec2(1600, 900)))
  expect min(northwest.x, northwest.y) > -0.0001 and max(southeast.x, southeast.y) < 1.0001
  gap = lens.uv_of(village_corner) * window - kept
  expect max(gap.x, gap.y) > -0.01

  // A valley that's any larger can't do both, even against the window's far corner.
  larger = window - (vec2(1600, 900) - village_corner) / (lens.pixel * 0.99) - kept
  expect lens.pixel == Lens(window).pixel or max(larger.x, larger.y) < 0
}

test "every lodge and its yard are east and south of the village's corner" {
  land = Country(each(u32(1), 2, 7, 42))
  expect Smell.all.all(smell => land.lodge(smell).x - 28 > village_corner.x)
  expect Smell.all.all(smell => land.lodge(smell).y - 28 > village_corner.y)
}

test "a window whose village is already clear keeps the plain view" {
  window = each(vec2(1280, 720), vec2(1400, 320), vec2(700, 700), vec2(320, 900))
  expect fitted(window, heading).lens(window) == Lens(window)
}

test "a window that the panels fill still has a view" {
  expect 0 < fitted(vec2(50, 100), vec2(50, each(F32(100), 500))).lens(vec2(50, 100)).pixel < 40
}

test "the whole valley is shown the same way, however the view came to it" {
  var camera = fitted(phone, heading)
  whole = camera.lens(phone)
  camera.zoom_about(vec2(1200, 300), 1.7, vec2(50, 50))
  camera.glide(100)
  match each("escape", "zoom out", "turn the phone") {
    "escape" => camera.draw_back()
    "zoom out" => camera.zoom_about(vec2(0, 0), 0.5, vec2(-90, 0))
    else => {
      camera.fit(vec2(568, 320), Vec2.zero())
      camera.zoom_about(middle, 0.6801, Vec2.zero())
      camera.fit(phone, heading)
    }
  }

  camera.glide(100)
  shown = camera.lens(phone)
  expect (shown.center - whole.center).length() < 0.01 and (shown.size - whole.size).length() < 0.01
}

test "headroom leaves a close view as it was" {
  var camera = fitted(phone, each(Vec2.zero(), heading))
  camera.zoom_to(7)
  camera.aim(vec2(135, 300))
  camera.glide(100)
  camera.fit(phone, vec2(300, 130))
  shown = camera.lens(phone)
  expect (shown.center - vec2(135, 300)).length() < 0.01
  expect (shown.pixel - Lens(phone, zoom: 7).pixel).abs() < 0.0001
}
