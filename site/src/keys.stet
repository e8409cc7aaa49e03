// The keyboard, and the help that lists its keys.
import widgets/dialog
import widgets/shortcuts { Command }
import ./edits
import ./hand
import ./rules/snow
import ./rules/tools { Tool }
import ./winter
import ./workshop

type Order =
  | shake
  | flick(right: Int, down: Int)
  | hurry
  | choose(Tool)
  | turn(eighths: Int)
  | undo
  | redo
  | help
  | nudge(right: Int, down: Int)
  | use_tool
  | give_up

live commands: List<Command<Order>> = [
  Command { id: :shake, label: "Shake the globe", keys: "s" },
  Command { id: :flick(-1, 0), label: "Gust to the left", keys: "shift+left" },
  Command { id: :flick(1, 0), label: "Gust to the right", keys: "shift+right" },
  Command { id: :flick(0, -1), label: "Gust to the back", keys: "shift+up" },
  Command { id: :flick(0, 1), label: "Gust to the front", keys: "shift+down" },
  Command { id: :hurry, label: "Hurry the morning", keys: "h" },
  Command { id: :choose(:hand), label: "Hold", keys: "1" },
  Command { id: :choose(:cottage), label: "Cottage", keys: "2" },
  Command { id: :choose(:fence), label: "Fence", keys: "3" },
  Command { id: :choose(:fir), label: "Fir", keys: "4" },
  Command { id: :choose(:lamp), label: "Lamp", keys: "5" },
  Command { id: :choose(:move), label: "Move", keys: "6" },
  Command { id: :choose(:remove), label: "Remove", keys: "7" },
  Command { id: :choose(:snowman), label: "Snowman", keys: "8" },
  Command { id: :turn(1), label: "Turn left", keys: "[" },
  Command { id: :turn(-1), label: "Turn right", keys: "]" },
  Command { id: :undo, label: "Undo", keys: "mod+z" },
  Command { id: :redo, label: "Redo", keys: "mod+shift+z" },
  Command { id: :help, label: "Help", keys: "?" },
]

var listener = shortcuts.Listener()
var is_helping = false

pub fn show_help() { @is_helping = true }

// This is the page's one handler for its keys, and app.stet has the claims about a whole press.
pub fn press(event: KeyEvent) {
  claim never uses winter.shake except [obey]
  claim never uses winter.set_village except [obey]

  obey(order_for(event) else return)
}

fn order_for(event: KeyEvent) -> Order? {
  is_on_globe = Window.find("#globe", "id").any(((_, has_focus)) => has_focus)
  if is_on_globe and press_on_globe(event) is some(order) {
    event.prevent_default()
    return order
  }

  @listener.press(event, @commands)
}

// These keys work while the globe has the focus, and the commands work anywhere on the page.
fn press_on_globe(event: KeyEvent) -> Order? {
  // With Shift, an arrow is a gust.
  if event.shift and event.key.starts_with("Arrow") { return none }
  match event.key {
    "ArrowLeft" => :nudge(-1, 0)
    "ArrowRight" => :nudge(1, 0)
    "ArrowUp" => :nudge(0, -1)
    "ArrowDown" => :nudge(0, 1)
    "Enter" | " " => :use_tool
    "Escape" => :give_up
    else => none
  }
}

fn obey(order: Order) {
  // No key but those for Undo, Redo and the tool rebuilds the street, so those that shake it don't.
  claim never uses winter.set_village except [edits.undo_step, edits.redo_step, use_tool]
  claim if order is :shake | :flick(_, _) {
    identical(winter.world.village, old winter.world.village)
  }

  match order {
    :shake => shake()
    :flick(right, down) => hand.flick(F64(right), F64(down))
    :hurry => winter.hurry()
    :choose(tool) => workshop.choose(tool)
    :turn(eighths) => workshop.turn(eighths)
    :undo => edits.undo_step()
    :redo => edits.redo_step()
    :help => show_help()
    :nudge(right, down) => workshop.nudge(F64(right), F64(down))
    :use_tool => use_tool()
    :give_up => workshop.cancel()
  }
}

// This lets a claim tell the key's shake from the button's.
fn shake() { hand.shake_well() }

fn use_tool() {
  if workshop.tool.is_dragged and workshop.anchor is none {
    workshop.begin_stroke()
  } else {
    workshop.finish_stroke()
  }
}

pub view Help() {
  if @is_helping {
    <dialog.Dialog class="help" aria-label="How it works" on.close={@is_helping = false}>
      <h2>"How it works"</h2>
      <p>
        "The globe holds {snow.total.with_commas()} shovelfuls of snow, and never gains or loses one. "
        "Your last stroke sets the wind, and drifts gather behind whatever stands in its way. "
        "After each storm, the neighbors dig to whichever cut-off cottage takes the least shoveling to "
        "reach from their paths, and then to the next."
      </p>
      <p>
        "To build by keyboard, Tab to the globe, aim with the arrows and press Enter. For Fence, Move "
        "and Remove, press it once at each end, or Escape to give up."
      </p>
      <shortcuts.Sheet commands={@commands}/>
      <footer><button on.click={@is_helping = false}>"Close"</button></footer>
    </dialog.Dialog>
  }
}
