// The part of the country that the window shows.
import shading { Camera2d, Quad, Vec2, vec2 }
import ./field

// `size` is in paces, east by south. A tall window is turned, so that the wind blows down it.
// `pixel` is the width of one of the window's pixels, in paces.
pub data Lens { center: Vec2, size: Vec2, pixel: F32, is_turned: Bool }

pub const middle = vec2(field.width / 2, field.height / 2)

// At a zoom of 1, the whole country just fits in a window of this many pixels.
pub fn Lens.new(window: Vec2, center: Vec2 = middle, zoom: F32 = 1) -> Lens {
  is_turned = window.y > window.x
  pixels = if is_turned { vec2(window.y, window.x) } else { window }
  pixel = max(field.width / pixels.x, field.height / pixels.y) / zoom
  Lens { center, size: pixels * pixel, pixel, is_turned }
}

// Converts from the country's axes to the window's, or back again.
pub fn Lens.turn(self, v: Vec2) -> Vec2 {
  if @is_turned { vec2(v.y, v.x) } else { v }
}

// `uv` runs from (0, 0) to (1, 1) across the window.
pub fn Lens.place_at(self, uv: Vec2) -> Vec2 { @center + @turn(uv - 0.5) * @size }

pub fn Lens.uv_of(self, place: Vec2) -> Vec2 { @turn((place - @center) / @size) + 0.5 }

pub fn Lens.camera(self) -> Camera2d {
  Camera2d { top_left: @turn(@center - @size / 2), size: @turn(@size) }
}

// A quad in the country, as the camera has to be given it.
pub fn Lens.show(self, quad: Quad) -> Quad {
  Quad { center: @turn(quad.center), across: @turn(quad.across), down: @turn(quad.down) }
}

test "the village is at the left of a wide window, and at the top of a tall one" {
  expect Lens(vec2(800, 450)).uv_of(vec2(200, 450)) == vec2(0.125, 0.5)
  expect Lens(vec2(450, 800)).uv_of(vec2(200, 450)) == vec2(0.5, 0.125)
  expect Lens(vec2(450, 800), zoom: 2).place_at(vec2(1, 0)) == vec2(400, 675)
}
