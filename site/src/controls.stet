// What a person does on the page, which is kept as a list of wishes until the next frame.
import ./hand { Hand }
import ./world { Wish }

var wishes: List<Wish> = []
var fingers = Hand()

pub fn ask(wish: Wish) { @wishes.push(wish) }

pub fn take_wishes() -> List<Wish> {
  if @wishes.is_empty() { [] } else { replace(edit @wishes, []) }
}

pub fn press(event: PointerEvent) { @fingers.press(event) }

pub fn move(event: PointerEvent) {
  if @fingers.move(event) is some(wish) { ask(wish) }
}

pub fn lift(event: PointerEvent) {
  if @fingers.lift(event) is some(wish) { ask(wish) }
}

pub fn cancel(event: PointerEvent) { @fingers.cancel(event) }

pub fn turn_wheel(event: PointerEvent) {
  event.prevent_default()
  ask(hand.turn_wheel(event))
}
