// What the student has chosen. The panel and the canvas both change it through these functions.
import ./rules/grid { Grid, Junction, Link, Seam }
import ./rules/layout { Layout }
import ./rules/schemes { Scheme }
import ./rules/survey { Survey }
import ./rules/turns { Turn }

pub var layout = Layout(Grid { width: 24, height: 16 })
pub live grid = @layout.grid
pub live survey = Survey.of(@layout)

// This goes up at each change to the layout, so that the stage needn't compare it at every frame.
pub var revision = 0

// The junction whose turns the dials show. If it's none, they show every junction's.
pub var selected: Junction? = none

var wants_demonstration = false

pub fn select(junction: Junction?) { @selected = junction }

fn change(make_change: fn(edit Layout)) {
  var changed = copy @layout
  make_change(edit changed)
  if changed == @layout { return }
  @layout = changed
  @revision += 1
}

// Asks the stage to act out the verdict.
pub fn demonstrate() { @wants_demonstration = true }

pub fn take_demonstration() -> Bool { replace(edit @wants_demonstration, false) }

pub fn resize(to: Grid) {
  if to == @grid { return }
  @selected = none
  change((edit it) => { it = schemes.carried_over(it, to) })
}

pub fn toggle_cut(link: Link) { change((edit it) => it.cut(link, not it.is_cut(link))) }

pub fn toggle_seam_cut(seam: Seam) {
  change((edit it) => it.cut_seam(seam, not it.is_seam_cut(seam)))
}

pub fn toggle_second_lanes(seam: Seam) {
  change((edit it) => it.double(seam, not it.is_doubled(seam)))
}

pub fn follow(scheme: Scheme) { change((edit it) => scheme.apply(edit it)) }

pub table Ban | label: Str                 | pressed: Literal {
  nowhere     | "allowed"                  | "false"
  somewhere   | "banned at some junctions" | "mixed"
  everywhere  | "banned"                   | "true"
}

// How widely a turn is banned, among the junctions that the dials show.
pub fn ban_on(turn: Turn) -> Ban {
  if @selected is some(junction) {
    return if @layout.bans_at(junction).has(turn) { :everywhere } else { :nowhere }
  }

  count = @layout.count_bans(turn)
  if count == 0 {
    :nowhere
  } else if count < @grid.junction_count() {
    :somewhere
  } else {
    :everywhere
  }
}

pub fn toggle_ban(turn: Turn) {
  (is_banned, place) = (ban_on(turn) != :everywhere, @selected)
  change((edit it) => {
    if place is some(junction) {
      it.ban_at(junction, turn, is_banned)
    } else {
      it.ban_everywhere(turn, is_banned)
    }
  })
}
