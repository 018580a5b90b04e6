// What every shader needs to know about the frame that's being drawn.
import graphics { Fragment }
import shading { Vec2, noise, saturate, smoothstep, vec2 }
import ../field
import ../lens { Lens }

// A frame falls between two ticks, and `lag` is how many seconds it's behind the later one. `calm`
// runs from 0 to 1 as the snow clears.
pub data Scene { lens: Lens, time: F32, lag: F32, calm: F32 = 0 }

pub fn Scene.place(self, pixel: Fragment) -> Vec2 { @lens.turn(pixel.position_2d()) }

// How much of a pixel is covered, at this many paces outside a shape's edge.
pub fn Scene.cover(self, distance: F32) -> F32 { smoothstep(0.6, -0.6, distance / @lens.pixel) }

// This is 0 from far enough to see the whole country, and 1 from close enough to see a dog's ears.
pub fn Scene.closeness(self) -> F32 { smoothstep(0.6, 0.25, @lens.pixel) }

// Small things are drawn this many paces fatter, so that they don't vanish between pixels.
pub fn Scene.boldness(self) -> F32 { min(@lens.pixel, 1.6) * 0.25 }

// How much of the night shows at a place. The storm's ragged tail passes from west to east.
pub fn Scene.clearness(self, at: Vec2) -> F32 {
  if @calm == 0 or @calm == 1 { return @calm }
  rags = noise(vec2(at.x / 300 - @time * 0.4, at.y / 45))
    + noise(vec2(at.x / 90 - @time, at.y / 9)) * 0.3
  smoothstep(0, 0.3, @calm * 1.6 - saturate(at.x / field.width) - rags * 0.2)
}
