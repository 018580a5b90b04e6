// Which arrow keys a person is holding, and what they mean by it.
import shading { Vec2, vec2 }
import ./wish { Wish }

// These are in pixels a second, as a drag is.
const bending_speed: F32 = 200
const view_speed: F32 = 400

table Arrow | key_name: Str | x: F32 | y: F32 {
  left      | "ArrowLeft"   | -1     | 0
  right     | "ArrowRight"  | 1      | 0
  up        | "ArrowUp"     | 0      | -1
  down      | "ArrowDown"   | 0      | 1
}

// Shift may be let go before an arrow, so only those in `bending` have never had it.
pub type Arrows { held: List<Arrow> = [], bending: List<Arrow> = [], has_shift: Bool = false }

pub fn Arrows.new() -> Arrows { Arrows {} }

// Hears any key go down, and returns false if it's to be left to the browser.
pub fn Arrows.press(edit self, event: KeyEvent) -> Bool {
  arrow = Arrow.all.first_where(known => known.key_name == event.key)
  if arrow is some(pressed) and not event.repeat {
    @forget(event.key)
    @held.push(pressed)
    @bending.push(pressed)
  }

  @heed_modifiers(event)
  arrow is not none and not is_for_browser(event)
}

pub fn Arrows.release(edit self, event: KeyEvent) {
  @forget(event.key)
  @heed_modifiers(event)
}

fn Arrows.forget(edit self, key: Str) {
  @held.retain(arrow => arrow.key_name != key)
  @bending.retain(arrow => arrow.key_name != key)
}

// A Mac doesn't report a key that's let go while Cmd is down, so an arrow that meets it is dropped.
fn Arrows.heed_modifiers(edit self, event: KeyEvent) {
  if is_for_browser(event) { self = Arrows() }
  if event.shift { @bending.clear() }
  @has_shift = event.shift
}

fn is_for_browser(event: KeyEvent) -> Bool { event.ctrl or event.alt or event.meta }

// What they ask for in a frame that lasts this long.
pub fn Arrows.wish(self, seconds: F32) -> Wish? {
  // The view goes the way that an arrow points, so the country goes the other way.
  if @has_shift {
    return Wish.move_view_at_middle(1, try way_of(@held) * (-view_speed * seconds))
  }

  Wish.bend_at_middle(try way_of(@bending) * (bending_speed * seconds))
}

fn way_of(arrows: [Arrow]) -> Vec2? {
  vec2(arrows.sum(arrow => arrow.x), arrows.sum(arrow => arrow.y)).normalize()
}
