// What a person can ask of the world.
import shading { Vec2 }
import ./smell { Smell }

// Places and distances are in the window's pixels. A key has no pointer, so it acts at the middle
// of the view. The view moves by zooming in by `scale`, and then carrying the country across the
// window by `shift`. The three wishes that select a team may find none, and search.stet says which
// each one looks for.
pub type Wish =
  | bend(at: Vec2, stroke: Vec2)
  | bend_at_middle(stroke: Vec2)
  | move_view(at: Vec2, scale: F32, shift: Vec2)
  | move_view_at_middle(scale: F32, shift: Vec2)
  | select_at(at: Vec2)
  | select_nearest
  | select_last(only: Smell?)
  | overview

pub fn Wish.is_bend(self) -> Bool { self is :bend(_, _) | :bend_at_middle(_) }
