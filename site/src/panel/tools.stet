// The buttons and keys that work anywhere on the page, and the help that one of them opens.
import icons { Icon }
import widgets/dialog { Dialog }
import widgets/shortcuts { Command }
import ../pace
import ../session

pub type Action = pause | step | demonstrate | undo | redo | help

pub const commands: List<Command<Action>> = [
  Command { id: :pause, label: "Pause or play", keys: "p" },
  Command { id: :step, label: "Pause, and move on one tick", keys: "." },
  Command { id: :demonstrate, label: "Tie the circle, or show why there's none", keys: "t" },
  Command { id: :undo, label: "Undo", keys: "mod+z" },
  Command { id: :redo, label: "Redo", keys: "mod+shift+z" },
  Command { id: :help, label: "Help", keys: "?" },
]

var is_open = false

pub fn run(action: Action) {
  match action {
    :pause => pace.toggle_pause()
    :step => pace.step()
    :demonstrate => session.demonstrate()
    :undo => session.undo()
    :redo => session.redo()
    :help => @is_open = true
  }
}

table Swatch | color: Literal | meaning: Str {
  worm       | "#4fd6c0"      | "A worm is a message. It takes a shortest permitted route from one burrow to another, and stops dead if its next lane is held."
  circle     | "#ffcf5c"      | "Gold arrows show one circle of lanes in which worms could all wait on each other."
  knot       | "#ff5a4a"      | "A loose cord is a knot that's about to close. It pulls tight, and its worms turn red, once none of them can move."
  stuck      | "#7c849b"      | "Gray worms are stuck behind a knot."
  cut        | "#c7302f"      | "A no-entry sign stands on a link that's cut, which is closed both ways."
  ban        | "#bc3845"      | "A red rail is a turn that's banned at that junction. One that's banned everywhere has no rail."
  second     | "#a985f5"      | "Violet marks second lanes, and the seams where worms move over to them."
  stranded   | "#f7a8e0"      | "Pink marks trips that have no route. A cross is a message that gave up, because it had none."
}

view Tool(label: Str, icon: icons.Drawing, ...button) {
  <button class="icon small" aria-label={label} data-tip={label} ...><Icon name={icon}/></button>
}

pub view Tools() {
  <div class="tools">
    <Tool
      label="Undo"
      icon={icons.undo_2}
      disabled={not session.history.can_undo()}
      on.click={run(:undo)}
    />
    <Tool
      label="Redo"
      icon={icons.redo_2}
      disabled={not session.history.can_redo()}
      on.click={run(:redo)}
    />
    <Tool label="Start over" icon={icons.eraser} on.click={session.start_over()}/>
    <Tool label="Help" icon={icons.circle_question_mark} on.click={run(:help)}/>
  </div>
  if @is_open {
    <Dialog aria-label="Help" class="help" on.close={@is_open = false}>
      <h2>"What you're looking at"</h2>
      <p>
        "Whatever leaves one side of the grid returns on the other. The dim grids around it are the same one again."
      </p>
      <ul>
        for swatch in Swatch.all {
          <li><i class={swatch.name} style.background-color={swatch.color}></i>{swatch.meaning}</li>
        }
      </ul>
      <p>
        "Click a link to cut or mend it, or a junction to ban turns there alone. While it's paused, point at a worm to see where it's going."
      </p>
      <p>
        "With the keyboard, Tab to the grid, move with the arrow keys, and press Enter to click."
      </p>
      <shortcuts.Sheet commands={commands}/>
      <button on.click={@is_open = false}>"Close"</button>
    </Dialog>
  }
}
