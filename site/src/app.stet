// The page: a panel of controls, beside the stage that the world is drawn on.
import widgets/shortcuts
import widgets/tabs
import widgets/toasts { ToastList }
import widgets/tooltips { Tooltips }
import ./panel/help { Help }
import ./panel/puzzle_cards { PuzzleCard, PuzzleList }
import ./panel/seam_switches { SeamSwitches }
import ./panel/traffic_controls { TrafficControls }
import ./panel/turn_dials { TurnDials }
import ./panel/verdict_card { VerdictCard }
import ./session
import ./stage { Stage }

table Part | label: Str {
  layout   | "Layout"
  traffic  | "Traffic"
  puzzles  | "Puzzles"
}

var open_part = Part.layout
var keys = shortcuts.Listener()

view Page() {
  <main
    class="dark"
    on.keydown={if @keys.press(event, help.commands) is some(action) { help.run(action) }}
  >
    <aside class="panel">
      <h1>"Worms Without Edges"</h1>
      if session.puzzle is some(puzzle) {
        <PuzzleCard puzzle={puzzle}/>
      } else {
        <p class="intro muted">
          "A worm holds every lane beneath it until its tail has passed. Keep them from knotting."
        </p>
      }
      <VerdictCard/>
      <tabs.Tabs
        id="parts"
        aria-label="Controls"
        items={Part.all}
        selected={@open_part}
        on.select={@open_part = value}
      >
        view label(item) { {item.label} }
      </tabs.Tabs>
      <tabs.Panel id="parts">
        match @open_part {
          :layout => {
            <TurnDials/>
            <SeamSwitches/>
          }
          :traffic => <TrafficControls/>
          :puzzles => <PuzzleList on.start={@open_part = :layout}/>
        }
      </tabs.Panel>
      <Help/>
    </aside>
    <Stage/>
    <Tooltips/>
    <ToastList/>
  </main>
}
