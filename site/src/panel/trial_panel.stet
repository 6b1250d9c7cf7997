// The buttons that start and stop a trial, which are in sight whichever tab is open, and the
// results. Those have a column beside the grid, if the window has room for one.
import icons { Icon }
import ../trials
import ./delay_chart { DelayChart }
import ./trial_rows { TrialRows }

var are_results_shown = true

fn start() {
  @are_results_shown = true
  trials.start()
}

pub view TrialPanel() {
  <div class="trial-controls">
    <button
      class="small"
      aria-describedby="trial-note"
      disabled={trials.obstacle is not none}
      on.click={start()}
    >
      <Icon name={icons.chart_spline}/>"Run a trial"
    </button>
    if trials.running is not none {
      <button class="small" on.click={trials.stop()}>"Stop"</button>
    }
    if not trials.rows.is_empty() {
      <button class="link end" on.click={@are_results_shown = not @are_results_shown}>
        if @are_results_shown { "Hide results" } else { "Show results" }
      </button>
    }
    <p id="trial-note" class="muted">
      {trials.obstacle?.reason else "It measures this layout's delay as the load goes up."}
    </p>
  </div>
  if @are_results_shown and not trials.rows.is_empty() {
    <section
      id="results"
      class="results"
      aria-label="Results"
      on.mount={Window.scroll_into_view("results")}
    >
      <header>
        <h3>"Delay against load"</h3>
        <span class="muted">{trial_rows.name_of(trials.workload)}</span>
      </header>
      <DelayChart/>
      <TrialRows/>
      <p class="muted glow-note">
        if trials.chosen is some(row) {
          "The brighter a link, the more segments crossed it at {max(row.trial.carried(), 1)}%."
        } else {
          "Choose a row to bring back its layout, and see where its traffic went."
        }
      </p>
    </section>
  }
}
