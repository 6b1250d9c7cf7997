// The two ways to stop worms from waiting on each other all the way round the world.
import icons { Icon }
import ../rules/grid { Seam }
import ../session

table label_of(seam: Seam) -> Str {
  :side => "Side seam"
  :top  => "Top seam"
}

pub view SeamSwitches() {
  <section>
    <header><h3>"Seams"</h3><span class="muted">"where the grid wraps around"</span></header>
    for seam in Seam.all {
      <div class="seam">
        <Icon name={if seam == :side { icons.move_horizontal } else { icons.move_vertical }}/>
        <span>{label_of(seam)}</span>
        <button
          class="small"
          aria-label="Second lanes at the {seam.name} seam"
          aria-pressed={session.layout.is_doubled(seam)}
          data-tip="A worm that crosses here goes on in a second set of lanes, which never cross any seam that has second lanes."
          on.click={session.toggle_second_lanes(seam)}
        >
          "Second lanes"
        </button>
        <button
          class="small"
          aria-label="Cut the {seam.name} seam"
          aria-pressed={session.layout.is_seam_cut(seam)}
          data-tip="Cuts every link that crosses here, so worms go the long way."
          on.click={session.toggle_seam_cut(seam)}
        >
          "Cut"
        </button>
      </div>
    }
  </section>
}
