// What every shader needs to know about the frame that's being drawn.
import graphics { Fragment }
import shading { Vec2, smoothstep }
import ../lens { Lens }

// A frame falls between two ticks, and `lag` is how many seconds it's behind the later one.
pub data Scene { lens: Lens, time: F32, lag: F32 }

pub fn Scene.place(self, pixel: Fragment) -> Vec2 { @lens.turn(pixel.position_2d()) }

// How much of a pixel is covered, at this many paces outside a shape's edge.
pub fn Scene.cover(self, distance: F32) -> F32 { smoothstep(0.6, -0.6, distance / @lens.pixel) }
