// What a person does on the page, which is kept as a list of wishes until the next frame.
import shading { Vec2, vec2 }
import extra/gestures { Motion, Pointers }
import ./world { Wish }

var wishes: List<Wish> = []
var pointers = Pointers()

pub fn ask(wish: Wish) { @wishes.push(wish) }

pub fn take_wishes() -> List<Wish> {
  if @wishes.is_empty() { [] } else { replace(edit @wishes, []) }
}

pub fn press(event: PointerEvent) {
  if event.button == 0 { @pointers.press(event) }
}

// One pointer bends the wind. Two fingers, or a drag with Shift held, move the view.
pub fn move(event: PointerEvent) {
  motion = @pointers.move(event) else return
  if motion.pointer_count == 1 and not event.shift {
    ask(:bend(pixels(motion.x, motion.y), pixels(motion.dx, motion.dy)))
  } else {
    move_view(motion)
  }
}

pub fn lift(event: PointerEvent) {
  if @pointers.lift(event) { ask(:pick(pixels(event.x, event.y))) }
}

pub fn cancel(event: PointerEvent) { @pointers.cancel(event) }

pub fn turn_wheel(event: PointerEvent) {
  event.prevent_default()
  move_view(gestures.wheel(event, always_zooms: true))
}

fn move_view(motion: Motion) {
  ask(:zoom(pixels(motion.x, motion.y), F32(motion.scale), pixels(motion.dx, motion.dy)))
}

fn pixels(x: F64, y: F64) -> Vec2 { vec2(F32(x), F32(y)) }
