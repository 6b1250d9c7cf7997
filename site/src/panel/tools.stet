// The buttons and keys that work anywhere on the page, and the help that one of them opens.
import icons { Icon }
import widgets/dialog { Dialog }
import widgets/shortcuts { Command }
import ../pace
import ../rules/patterns { Pattern }
import ../session

pub type Action = pause | step | demonstrate | undo | redo | help

pub const commands: List<Command<Action>> = [
  Command { id: :pause, label: "Pause or play", keys: "p" },
  Command { id: :step, label: "Pause, and move on one tick", keys: "." },
  Command { id: :demonstrate, label: "Tie the circle, or show why there's none", keys: "t" },
  Command { id: :undo, label: "Undo", keys: "mod+z" },
  Command { id: :redo, label: "Redo", keys: "mod+shift+z" },
  Command { id: :help, label: "Help", keys: "?" },
]

var is_open = false

pub fn run(action: Action) {
  match action {
    :pause => pace.toggle_pause()
    :step => pace.step()
    :demonstrate => session.demonstrate()
    :undo => session.undo()
    :redo => session.redo()
    :help => @is_open = true
  }
}

table Swatch | color: Literal | meaning: Str {
  worm       | "#4fd6c0"      | "A worm is a message. It takes a shortest permitted route from one burrow to another, and stops dead if its next lane is held."
  circle     | "#ffcf5c"      | "Gold arrows show one circle of lanes in which worms could all wait on each other."
  knot       | "#ff5a4a"      | "A loose cord is a knot that's about to close. It pulls tight, and its worms turn red, once none of them can move."
  stuck      | "#7c849b"      | "Gray worms are stuck behind a knot."
  cut        | "#c7302f"      | "A no-entry sign stands on a link that's cut, which is closed both ways."
  ban        | "#bc3845"      | "A red rail is a turn that's banned at that junction. One that's banned everywhere has no rail."
  second     | "#a985f5"      | "Violet marks second lanes, and the seams where worms move over to them."
  stranded   | "#f7a8e0"      | "Pink marks trips that have no route. A cross is a message that gave up, because it had none."
  hot_spot   | "#ffa236"      | "Two orange rings mark the hot spot, if that's the pattern."
  glow       | "#d9772e"      | "While a trial's row is chosen, each link glows by how many segments crossed it at the load carried, or at 1% if none was. Unused links stay dark."
}

view Tool(label: Str, icon: icons.Drawing, ...button) {
  <button class="icon small" aria-label={label} data-tip={label} ...><Icon name={icon}/></button>
}

pub view Tools() {
  <div class="tools">
    <Tool
      label="Undo"
      icon={icons.undo_2}
      disabled={not session.history.can_undo()}
      on.click={run(:undo)}
    />
    <Tool
      label="Redo"
      icon={icons.redo_2}
      disabled={not session.history.can_redo()}
      on.click={run(:redo)}
    />
    <Tool label="Start over" icon={icons.eraser} on.click={session.start_over()}/>
    <Tool label="Help" icon={icons.circle_question_mark} on.click={run(:help)}/>
  </div>
  if @is_open {
    <Dialog aria-label="Help" class="help" on.close={@is_open = false}>
      <section>
        <h2 tabindex="-1" autofocus>"What you're looking at"</h2>
        <p>
          "Whatever leaves one side of the grid returns on the other. The dim grids around it are the same one again."
        </p>
        <ul>
          for swatch in Swatch.all {
            <li>
              <i class={swatch.name} style.background-color={swatch.color}></i>{swatch.meaning}
            </li>
          }
        </ul>
        <p>
          "Click a link to cut or mend it, or a junction to ban turns there alone. While it's paused, point at a worm to see where it's going. A worm whose way ahead is closed takes a detour, with a brief ring at its head, or dissolves if it can't go on or would need over 8 more links."
        </p>
        <p>
          "With the keyboard, Tab to the grid, move with the arrow keys, and press Enter to click."
        </p>
      </section>
      <section>
        <TrialHelp/>
        <shortcuts.Sheet commands={commands}/>
      </section>
      <button on.click={@is_open = false}>"Close"</button>
    </Dialog>
  }
}

view TrialHelp() {
  <h2>"What a layout costs"</h2>
  <p>"Under Traffic, choose who sends to whom."</p>
  <ul>
    for pattern in Pattern.all { <li><b>{pattern.label}</b>{pattern.rule}</li> }
  </ul>
  <p>
    "“Run a trial” tries loads of 1%, 2% and so on, up to 50%, out of sight. At a load of 5%, each junction makes about 5 segments in 100 ticks, for 1,000 ticks. Every layout gets the same messages."
  </p>
  <p>
    "A message's delay runs from its making until its tail arrives, waiting included. A trial ends at the first load that knots, or whose mean delay is over three times what its messages would take alone. The layout carries the load before that."
  </p>
  <p>
    "The last six trials are kept, and those of the present size, pattern and Length share the chart. Point at a load, or Tab to the chart and use the arrow keys, for its figures. Choose a row to bring back its layout, pattern and Length, and to see where its traffic went."
  </p>
}
