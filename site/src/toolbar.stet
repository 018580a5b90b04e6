// The commands, each of which has a button and a key.
import icons { Icon }
import router
import widgets/shortcuts { Command, Listener }
import ./controls

type Action = follow | overview | pause | hurry | new_storm

const commands: List<Command<Action>> = [
  Command { id: :follow, label: "Follow a straggler", keys: "f" },
  Command { id: :overview, label: "See the whole valley", keys: "escape" },
  Command { id: :pause, label: "Pause", keys: "p" },
  Command { id: :hurry, label: "Hurry", keys: "h" },
  Command { id: :new_storm, label: "Another storm", keys: "n" },
]

var listener = Listener()
var is_paused = false
var is_hurried = false

// How many of the valley's seconds pass in each real one.
pub live speed = if @is_paused { 0 } else if @is_hurried { 4 } else { 1 }

pub fn press_key(event: KeyEvent) {
  if @listener.press(event, commands) is some(chosen) and not event.repeat { perform(chosen) }
}

fn perform(chosen: Action) {
  match chosen {
    :follow => controls.ask(:follow_straggler(none))
    :overview => controls.ask(:overview)
    :pause => @is_paused = not @is_paused
    :hurry => @is_hurried = not @is_hurried
    :new_storm => {
      @is_paused = false
      router.push("/?seed={2 + Random.below(999_998)}")
    }
  }
}

pub view Toolbar() {
  <div class="tools" role="group" aria-label="Commands">
    for command in commands key command.id {
      is_on: Bool? = match command.id {
        :pause => @is_paused
        :hurry => @is_hurried
        else => none
      }

      <button
        class="ghost icon"
        aria-label={command.label}
        aria-pressed={is_on}
        data-tip={command.label}
        data-tip-keys={command.keys}
        on.click={perform(command.id)}
      >
        match command.id {
          :follow => <Icon name={icons.paw_print}/>
          :overview => <Icon name={icons.maximize}/>
          :pause => <Icon name={icons.pause}/>
          :hurry => <Icon name={icons.fast_forward}/>
          :new_storm => <Icon name={icons.snowflake}/>
        }
      </button>
    }
  </div>
}
