// The size of the grid, and the traffic on it.
import ../pace { Sliders }
import ../rules/grid { Grid, Side }
import ../session

table GridSize | label: Str | width: Side | height: Side {
  small        | "Small"    | 12          | 8
  medium       | "Medium"   | 24          | 16
  large        | "Large"    | 56          | 36
  vast         | "Vast"     | 128         | 80
}

pub view TrafficControls() {
  <section>
    <header>
      <h3>"Grid"</h3>
      <span class="muted">"{session.grid.width} by {session.grid.height} junctions"</span>
    </header>
    <div class="sizes" role="group" aria-label="Size of the grid">
      for size in GridSize.all {
        grid = Grid { width: size.width, height: size.height }
        <button class="small" aria-pressed={session.grid == grid} on.click={session.resize(grid)}>
          {size.label}
        </button>
      }
    </div>
  </section>
  <section>
    <header><h3>"Worms"</h3></header>
    <Sliders/>
  </section>
}
