type Finger = thumb | index | middle

// A step that can't happen, such as lifting a finger that isn't down, is left out.
type Step =
  | press(Finger)
  | press_button(Finger)
  | move(Finger)
  | move_with_shift(Finger)
  | lift(Finger)
  | cancel(Finger)

fn touch(finger: Finger, x: Int, shift: Bool = false) -> PointerEvent {
  PointerEvent { id: Int(finger), touch: true, x: F64(x), y: F64(Int(finger) * 100), shift }
}

// A gesture lasts from the first press until every finger is up.
test "a gesture bends the wind only while it has been one finger on the picture, with no Shift" (
  steps: List<Step>,
) {
  var hand = Hand(), down = Set<Finger>(), is_plain_drag = true, is_alone_on_button = false
  for k, step in steps {
    x = k * 50
    match step {
      :press(finger) | :press_button(finger) if not down.has(finger) => {
        is_plain_drag = down.is_empty() and step is :press(_)
        is_alone_on_button = down.is_empty() and step is :press_button(_)
        down.add(finger)
        hand.press(touch(finger, x), is_on_picture: step is :press(_))
      }
      :move(finger) | :move_with_shift(finger) if down.has(finger) => {
        shift = step is :move_with_shift(_)
        if shift { is_plain_drag = false }
        wish = hand.move(touch(finger, x, shift: shift))
        expect (wish is none) == is_alone_on_button
        expect (wish is some(:bend(_, _))) == is_plain_drag
        expect wish is none | some(:bend(_, _)) | some(:move_view(_, _, _))
      }
      :lift(finger) if down.has(finger) => {
        _ = down.swap_remove(finger)
        wish = hand.lift(touch(finger, x))
        expect wish is not some(:bend(_, _)) and not (is_alone_on_button and wish is not none)
      }
      :cancel(finger) if down.has(finger) => {
        _ = down.swap_remove(finger)
        hand.cancel(touch(finger, x))
      }
      else => continue
    }
  }
}

test "a pinch zooms about the place between the fingers" {
  var hand = Hand()
  hand.press(PointerEvent { id: 1, touch: true, x: 400, y: 200 })
  hand.press(PointerEvent { id: 2, touch: true, x: 500, y: 200 })
  wish = hand.move(PointerEvent { id: 2, touch: true, x: 700, y: 200 })
  expect wish == Wish.move_view(vec2(550, 200), 3, vec2(100, 0))
}

test "a tap picks a team only if it's on the picture" {
  (is_on_picture, finger) = (each(true, false), touch(:thumb, 50))
  var hand = Hand()
  hand.press(finger, is_on_picture: is_on_picture)
  expect (hand.lift(finger) is some(:select_at(_))) == is_on_picture
}
