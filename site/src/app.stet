// The page: a panel of controls, beside the stage that the world is drawn on.
import widgets/tooltips { Tooltips }
import ./panel/seam_switches { SeamSwitches }
import ./panel/turn_dials { TurnDials }
import ./panel/verdict_card { VerdictCard }
import ./stage { Stage }

view Page() {
  <main class="dark">
    <aside class="panel">
      <hgroup>
        <h1>"Worms Without Edges"</h1>
        <p>
          "A worm holds every lane beneath it until its tail has passed. Keep them from knotting."
        </p>
      </hgroup>
      <VerdictCard/>
      <TurnDials/>
      <SeamSwitches/>
    </aside>
    <Stage/>
    <Tooltips/>
  </main>
}
