// What a person can ask of the world.
import shading { Vec2 }
import ./smell { Smell }

// Places and distances are in the window's pixels. The three that select a team may find none, and
// search.stet says which each one looks for.
pub type Wish =
  | bend(at: Vec2, stroke: Vec2)
  | bend_middle(stroke: Vec2)
  | slide(pixels: Vec2)
  | zoom(about: Vec2, scale: F32, shift: Vec2)
  | zoom_middle(scale: F32)
  | select_at(at: Vec2)
  | select_nearest
  | select_last(only: Smell?)
  | overview
