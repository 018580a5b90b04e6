// The commands, each of which has a key, and the buttons that some of them have too.
import icons { Drawing, Icon }
import router
import shading { Vec2 }
import widgets/shortcuts { Command, Listener }
import ./controls
import ./wish { Wish }

table Button | label: Str             | keys: Str | icon: Drawing {
  follow     | "Follow a straggler"   | "f"       | icons.paw_print
  overview   | "See the whole valley" | "escape"  | icons.maximize
  pause      | "Pause"                | "p"       | icons.pause
  hurry      | "Hurry"                | "h"       | icons.fast_forward
  new_storm  | "Another storm"        | "n"       | icons.snowflake
}

// A key presses a button, or else asks for something that a pointer has its own way to do.
type Action = press(Button) | ask(Wish)

const zoom_step: F32 = 1.5
const zoom_in = Action.ask(:move_view_at_middle(zoom_step, Vec2.zero()))
const zoom_out = Action.ask(:move_view_at_middle(1 / zoom_step, Vec2.zero()))

// Some keyboards need Shift for +, and some don't.
const keys_only: List<Command<Action>> = [
  Command { id: zoom_in, label: "Zoom in", keys: "plus" },
  Command { id: zoom_in, label: "Zoom in", keys: "shift+plus" },
  Command { id: zoom_in, label: "Zoom in", keys: "=" },
  Command { id: zoom_out, label: "Zoom out", keys: "-" },
  Command { id: :ask(:select_nearest), label: "Follow the nearest team", keys: "t" },
]

const commands: List<Command<Action>> = keys_only + Button.all.map(button => Command {
  id: Action.press(button),
  label: button.label,
  keys: button.keys,
})

var listener = Listener()
var is_paused = false
var is_hurried = false

// How many of the valley's seconds pass in each real one.
pub live speed = if @is_paused { 0 } else if @is_hurried { 4 } else { 1 }

pub fn press_key(event: KeyEvent) {
  chosen = @listener.press(event, commands) else return
  if event.repeat { return }
  match chosen {
    :press(button) => press(button)
    :ask(wish) => controls.ask(wish)
  }
}

fn press(button: Button) {
  match button {
    :follow => controls.ask(:select_last(none))
    :overview => controls.ask(:overview)
    :pause => @is_paused = not @is_paused
    :hurry => @is_hurried = not @is_hurried
    :new_storm => {
      @is_paused = false
      router.push("/?seed={2 + Random.below(999_998)}")
    }
  }
}

pub view Toolbar() {
  <div class="tools" role="group" aria-label="Commands">
    for button in Button.all {
      is_on: Bool? = match button {
        :pause => @is_paused
        :hurry => @is_hurried
        else => none
      }

      <button
        class="ghost icon"
        aria-label={button.label}
        aria-pressed={is_on}
        data-tip={button.label}
        data-tip-keys={button.keys}
        on.click={press(button)}
      >
        <Icon name={button.icon}/>
      </button>
    }
  </div>
}
