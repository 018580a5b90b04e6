// What a person does on the page, which is kept as a list of wishes until the next frame.
import browser
import ./arrows { Arrows }
import ./hand { Hand }
import ./wish { Wish }

var wishes: List<Wish> = []
var hand = Hand()
var keys = Arrows()

// A key that's let go in another window, or under the browser's menu, is never reported.
task let_go_of_keys {
  loop {
    await Window.wait_for(["blur", "contextmenu"])
    @keys = Arrows()
  }
}

// A page that Back or Forward returns to hasn't heard of the pointers that were lifted meanwhile.
task let_go_of_pointers {
  loop {
    await Window.wait_for(["pagehide"])
    @hand = Hand()
  }
}

pub fn ask(wish: Wish) { @wishes.push(wish) }

pub fn forget_wishes() { @wishes.clear() }

// `seconds` is how long the frame has lasted.
pub fn take_wishes(seconds: F32) -> List<Wish> {
  if wish_of_arrows(seconds) is some(wish) { ask(wish) }
  if @wishes.is_empty() { [] } else { replace(edit @wishes, []) }
}

// Once a second finger is down, nothing bends the wind until every finger is up. So an arrow that's
// held has to wait, unless it has Shift and only moves the view.
fn wish_of_arrows(seconds: F32) -> Wish? {
  wish = try @keys.wish(seconds)
  if wish.is_bend() and @hand.is_pinching() { none } else { wish }
}

pub fn press(event: PointerEvent) { @hand.press(event) }

// An `on.pointerdown` on the whole page would capture the pointer, and lose a click that slips.
pub fn hear_fingers_off_picture(whole_page: HTMLElement) {
  whole_page.on_pointerdown(event => {
    if event.pointer_type != "touch" or event.target?.as<HTMLCanvasElement>() is not none { return }
    finger = PointerEvent {
      id: event.pointer_id,
      touch: true,
      x: event.client_x,
      y: event.client_y,
    }

    @hand.press(finger, is_on_picture: false)
  })
}

pub fn move(event: PointerEvent) {
  if @hand.move(event) is some(wish) { ask(wish) }
}

pub fn lift(event: PointerEvent) {
  if @hand.lift(event) is some(wish) { ask(wish) }
}

pub fn cancel(event: PointerEvent) { @hand.cancel(event) }

pub fn turn_wheel(event: PointerEvent) {
  event.prevent_default()
  ask(@hand.turn_wheel(event))
}

pub fn press_key(event: KeyEvent) {
  if @keys.press(event) { event.prevent_default() }
}

pub fn release_key(event: KeyEvent) { @keys.release(event) }
