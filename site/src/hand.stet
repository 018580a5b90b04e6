// What a person's fingers or mouse are doing on the picture, and what they mean by it.
import shading { Vec2, vec2 }
import extra/gestures { Motion, Pointers }
import ./world { Wish }

// Fingers leave the glass one at a time, and Shift may be let go before the button. So a gesture
// that `is_moving_view` goes on doing that until every pointer is up.
pub type Hand { pointers: Pointers = Pointers(), is_moving_view: Bool = false }

pub fn Hand.new() -> Hand { Hand {} }

pub fn Hand.press(edit self, event: PointerEvent) {
  if event.button != 0 { return }
  @pointers.press(event)
  @is_moving_view = @pointers.count() > 1
}

// One pointer bends the wind. Two fingers, or a drag with Shift held, move the view.
pub fn Hand.move(edit self, event: PointerEvent) -> Wish? {
  motion = try @pointers.move(event)
  if event.shift { @is_moving_view = true }
  if @is_moving_view { return move_view(motion) }
  Wish.bend(pixels(motion.x, motion.y), pixels(motion.dx, motion.dy))
}

pub fn Hand.lift(edit self, event: PointerEvent) -> Wish? {
  if @pointers.lift(event) { Wish.pick(pixels(event.x, event.y)) } else { none }
}

pub fn Hand.cancel(edit self, event: PointerEvent) { @pointers.cancel(event) }

pub fn turn_wheel(event: PointerEvent) -> Wish {
  move_view(gestures.wheel(event, always_zooms: true))
}

fn move_view(motion: Motion) -> Wish {
  :zoom(pixels(motion.x, motion.y), F32(motion.scale), pixels(motion.dx, motion.dy))
}

fn pixels(x: F64, y: F64) -> Vec2 { vec2(F32(x), F32(y)) }
