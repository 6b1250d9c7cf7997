// The size of the grid, and the traffic on it.
import ../pace { Sliders }
import ../rules/patterns { Pattern }
import ../rules/sizes { GridSize }
import ../session

pub view TrafficControls() {
  <section>
    <header>
      <h3>"Grid"</h3>
      <span class="muted">"{session.grid.width} by {session.grid.height} junctions"</span>
    </header>
    <div class="sizes" role="group" aria-label="Size of the grid">
      for size in GridSize.all {
        grid = size.grid()
        <button class="small" aria-pressed={session.grid == grid} on.click={session.resize(grid)}>
          {size.label}
        </button>
      }
    </div>
  </section>
  <section>
    <header>
      <h3>"Worms"</h3>
      <span class="muted">
        if session.puzzle is none { "who sends to whom" } else { "puzzles always use Nearby" }
      </span>
    </header>
    <div class="patterns" role="group" aria-label="Pattern">
      for pattern in Pattern.all {
        <button
          class="small"
          data-tip={pattern.rule}
          aria-pressed={pace.settings.pattern == pattern}
          disabled={session.puzzle is not none}
          on.click={pace.set_pattern(pattern)}
        >
          {pattern.label}
        </button>
      }
    </div>
    <Sliders/>
  </section>
}
