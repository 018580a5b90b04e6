// What a person's fingers or mouse are doing on the page, and what they mean by it.
import shading { Vec2, vec2 }
import extra/gestures { Motion, Pointers }
import ./wish { Wish }

// Fingers leave the glass one at a time, and Shift may be let go before the button. So a gesture
// that has had Shift or a second finger goes on moving the view until every pointer is up.
type Gesture = on_button | drag | shift_drag | pinch

pub type Hand { pointers: Pointers = Pointers(), gesture: Gesture = :drag }

pub fn Hand.new() -> Hand { Hand {} }

// A finger that lands off the picture means nothing, unless it turns out to be half of a pinch.
pub fn Hand.press(edit self, event: PointerEvent, is_on_picture: Bool = true) {
  if event.button != 0 { return }
  @pointers.press(event)
  @gesture = if @pointers.count() > 1 { :pinch } else if is_on_picture { :drag } else { :on_button }
}

pub fn Hand.is_pinching(self) -> Bool { @gesture == :pinch and @pointers.count() > 0 }

// One pointer bends the wind. Two fingers, or a drag with Shift held, move the view.
pub fn Hand.move(edit self, event: PointerEvent) -> Wish? {
  motion = try @pointers.move(event)
  if event.shift and @gesture == :drag { @gesture = :shift_drag }
  match @gesture {
    :on_button => none
    :drag => Wish.bend(pixels(motion.x, motion.y), pixels(motion.dx, motion.dy))
    :shift_drag | :pinch => move_view(motion)
  }
}

pub fn Hand.lift(edit self, event: PointerEvent) -> Wish? {
  is_tap = @pointers.lift(event)
  if is_tap and @gesture != :on_button { Wish.select_at(pixels(event.x, event.y)) } else { none }
}

pub fn Hand.cancel(edit self, event: PointerEvent) { @pointers.cancel(event) }

pub fn Hand.turn_wheel(self, event: PointerEvent) -> Wish {
  move_view(gestures.wheel(event, always_zooms: true))
}

fn move_view(motion: Motion) -> Wish {
  :move_view(pixels(motion.x, motion.y), F32(motion.scale), pixels(motion.dx, motion.dy))
}

fn pixels(x: F64, y: F64) -> Vec2 { vec2(F32(x), F32(y)) }
