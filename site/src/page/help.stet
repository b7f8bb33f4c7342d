// The keyboard's shortcuts, and the sheet that explains the page.
import icons { Icon }
import widgets/dialog
import widgets/shortcuts { Command, Listener }
import ../rules/calendar { Pace }
import ./camera
import ./choice
import ./edits
import ./state
import ./tools { Tool }

type Action = pace(Pace) | tool(Tool) | next_field | follow | undo | help

const commands: List<Command<Action>> = [
  Command { id: :pace(:paused), label: "Pause", keys: "1" },
  Command { id: :pace(:furrows), label: "Go a furrow at a time", keys: "2" },
  Command { id: :pace(:years), label: "Go by years", keys: "3" },
  Command { id: :pace(:centuries), label: "Go by centuries", keys: "4" },
  Command { id: :tool(:plow), label: "Steer the plow", keys: "p" },
  Command { id: :tool(:hedge), label: "Plant a hedge", keys: "h" },
  Command { id: :tool(:grub), label: "Grub up a hedge", keys: "g" },
  Command { id: :tool(:trench), label: "Draw a section", keys: "s" },
  Command { id: :tool(:move), label: "Move the map", keys: "m" },
  Command { id: :next_field, label: "Choose the next field", keys: "n" },
  Command { id: :follow, label: "Follow a team", keys: "f" },
  Command { id: :undo, label: "Undo", keys: "mod+z" },
  Command { id: :help, label: "Show this sheet", keys: "?" },
]

var listener = Listener()
var is_open = false

pub fn press(event: KeyEvent) {
  wanted = @listener.press(event, commands) else return
  match wanted {
    :pace(pace) => state.set_pace(pace)
    :tool(tool) => tools.pick(tool)
    :next_field => choice.choose_next()
    :follow => camera.toggle_following()
    :undo => edits.undo()
    :help => @is_open = true
  }
}

pub view Help() {
  <button class="ghost icon" aria-label="Help" data-tip="Help" on.click={@is_open = true}>
    <Icon name={icons.circle_question_mark}/>
  </button>
  if @is_open {
    <dialog.Dialog class="help" aria-label="How a plow moves a hill" on.close={@is_open = false}>
      <h2 tabindex="-1" autofocus>"How a plow moves a hill"</h2>
      <p>
        "A plow tosses its slice a little to one side, and a little farther if that's downhill. "
        "Repeat the same passes for centuries, and knolls wear down to the chalk, while the soil "
        "banks up against each hedge in a step called a lynchet."
      </p>
      <p>
        "“Heavy plow”, on a field's card, throws the slice twice as far as the light plow does, so "
        "lynchets grow faster. It plows no deeper, and never throws over a hedge. The switch is "
        "part of the field's plan, and stays as it's set when you change the pattern or direction."
      </p>
      <p>
        "“Years” and “Centuries” are time-lapses: every year is plowed, but the seasons are shown "
        "slowly. Undo puts back hedges and plans, and never soil."
      </p>
      <p>
        "The hill remembers each change to its hedges and plans. “Go to year”, or a line of the "
        "History, jumps back or forward and pauses there, and choosing a pace stops a long jump. "
        "Changes that lie ahead happen again at their dates, and you can make no others until "
        "they've passed, or you drop them with “Change from here”."
      </p>
      <p>
        "To ask “what if?”, press “Keep for comparison”, go back, change something, and go forward "
        "again. Until you press “Forget it”, the ledger has the kept figures beside the present "
        "ones, the section draws the kept ground, and “Rise and fall” measures from it."
      </p>
      <p>"To draw with the keyboard, Tab to the map. {tools.keys_hint}"</p>
      <shortcuts.Sheet commands={commands}/>
      <button class="primary" on.click={@is_open = false}>"Back to the fields"</button>
    </dialog.Dialog>
  }
}
