// The page: a panel of controls, beside the stage that the world is drawn on.
import widgets/shortcuts
import widgets/tabs
import widgets/toasts { ToastList }
import widgets/tooltips { Tooltips }
import ./panel/tools { Tools }
import ./panel/puzzle_cards { PuzzleCard, PuzzleList }
import ./panel/seam_switches { SeamSwitches }
import ./panel/traffic_controls { TrafficControls }
import ./panel/trial_panel { TrialPanel }
import ./panel/turn_dials { TurnDials }
import ./panel/verdict_card { VerdictCard }
import ./session
import ./stage { Stage }

table Part | label: Str {
  layout   | "Layout"
  traffic  | "Traffic"
  puzzles  | "Puzzles"
}

var open_part = Part.layout
var keys = shortcuts.Listener()

// Choosing a junction is no use unless its dials are showing.
task show_dials {
  restart on session.selected

  if session.selected is not none { @open_part = :layout }
}

view Page() {
  <main
    class="dark"
    on.keydown={if @keys.press(event, tools.commands) is some(action) { tools.run(action) }}
  >
    <aside id="panel" class="panel">
      <h1>"Worms Without Edges"</h1>
      if session.puzzle is some(puzzle) {
        <PuzzleCard puzzle={puzzle}/>
      } else {
        <p class="intro muted">
          "A worm holds every lane beneath it until its tail has passed. Keep them from knotting."
        </p>
      }
      <VerdictCard/>
      <div class="parts">
        <tabs.Tabs
          id="parts"
          aria-label="Controls"
          items={Part.all}
          selected={@open_part}
          on.select={@open_part = value}
        >
          view label(item) { {item.label} }
        </tabs.Tabs>
        <Tools/>
      </div>
      <tabs.Panel id="parts">
        match @open_part {
          :layout => {
            <TurnDials/>
            <SeamSwitches/>
          }
          :traffic => <TrafficControls/>
          :puzzles => <PuzzleList on.start={@open_part = :layout}/>
        }
      </tabs.Panel>
      <TrialPanel/>
    </aside>
    <Stage/>
    <Tooltips/>
    <ToastList/>
  </main>
}
