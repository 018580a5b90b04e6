// The commands, each of which has a key, and most of them a button.
import icons { Icon }
import router
import widgets/shortcuts { Command, Listener }
import ./controls

type Action = follow | overview | pause | hurry | new_storm | zoom_in | zoom_out | follow_nearest

const zoom_step: F32 = 1.5

const buttons: List<Command<Action>> = [
  Command { id: :follow, label: "Follow a straggler", keys: "f" },
  Command { id: :overview, label: "See the whole valley", keys: "escape" },
  Command { id: :pause, label: "Pause", keys: "p" },
  Command { id: :hurry, label: "Hurry", keys: "h" },
  Command { id: :new_storm, label: "Another storm", keys: "n" },
]

// A pointer has its own ways to do these. Some keyboards need Shift for +, and some don't.
const keys_only: List<Command<Action>> = [
  Command { id: :zoom_in, label: "Zoom in", keys: "plus" },
  Command { id: :zoom_in, label: "Zoom in", keys: "shift+plus" },
  Command { id: :zoom_in, label: "Zoom in", keys: "=" },
  Command { id: :zoom_out, label: "Zoom out", keys: "-" },
  Command { id: :follow_nearest, label: "Follow the nearest team", keys: "t" },
]

const commands: List<Command<Action>> = keys_only + buttons

var listener = Listener()
var is_paused = false
var is_hurried = false

// How many of the valley's seconds pass in each real one.
pub live speed = if @is_paused { 0 } else if @is_hurried { 4 } else { 1 }

pub fn press_key(event: KeyEvent) {
  if @listener.press(event, commands) is some(chosen) and not event.repeat { perform(chosen) }
}

fn perform(chosen: Action) {
  match chosen {
    :follow => controls.ask(:select_last(none))
    :overview => controls.ask(:overview)
    :zoom_in => controls.ask(:zoom_middle(zoom_step))
    :zoom_out => controls.ask(:zoom_middle(1 / zoom_step))
    :follow_nearest => controls.ask(:select_nearest)
    :pause => @is_paused = not @is_paused
    :hurry => @is_hurried = not @is_hurried
    :new_storm => {
      @is_paused = false
      router.push("/?seed={2 + Random.below(999_998)}")
    }
  }
}

pub view Toolbar() {
  <div class="tools" role="group" aria-label="Commands">
    for command in buttons key command.id {
      is_on: Bool? = match command.id {
        :pause => @is_paused
        :hurry => @is_hurried
        else => none
      }

      <button
        class="ghost icon"
        aria-label={command.label}
        aria-pressed={is_on}
        data-tip={command.label}
        data-tip-keys={command.keys}
        on.click={perform(command.id)}
      >
        match command.id {
          :follow => <Icon name={icons.paw_print}/>
          :overview => <Icon name={icons.maximize}/>
          :pause => <Icon name={icons.pause}/>
          :hurry => <Icon name={icons.fast_forward}/>
          :new_storm => <Icon name={icons.snowflake}/>
          :zoom_in | :zoom_out | :follow_nearest => {}
        }
      </button>
    }
  </div>
}
