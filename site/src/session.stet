// What the student has chosen. The panel and the canvas both change it through these functions.
import worker
import extra/undo { History }
import widgets/toasts
import ./pace
import ./rules/grid { Grid, Junction, Link, Seam }
import ./rules/layout { Layout }
import ./rules/puzzles { Goal, Puzzle }
import ./rules/reach { Reach, is_slow_to_count }
import ./rules/schemes { Scheme }
import ./rules/sizes { GridSize }
import ./rules/survey { Survey }
import ./rules/turns { Turn }

pub var layout = Layout(GridSize.medium.grid())
pub live grid = @layout.grid
pub live survey = Survey.of(@layout)
pub var history = no_history()

// It's none while the layout's trips are still being counted.
pub live reach = Reach.so_far(@layout, @counted)
var counted: Reach? = none

// A large grid's trips are counted on another core, or here if the worker can't be loaded.
task count_trips {
  run while is_slow_to_count(@grid)
  restart on @layout

  current = @layout
  @counted = await worker.run(() => Reach.of(current)) else Reach.of(current)
}

// The junction whose turns the dials show. If it's none, they show every junction's.
pub var selected: Junction? = none

pub var puzzle: Puzzle? = none
pub var solved = Set<Puzzle>()
pub live goals = if @puzzle is some(puzzle) { puzzle.goals(@layout, @survey) } else { List<Goal>() }

data Work { layout: Layout, history: History<Layout> }

// The work that the student has left in each puzzle. Their own layout is kept under none.
var set_aside = Map<Puzzle?, Work>()

var wants_demonstration = false

fn no_history() -> History<Layout> { History<Layout>.new(max_steps: 200) }

pub fn select(junction: Junction?) { @selected = junction }

fn change(make_change: fn(edit Layout)) {
  var changed = copy @layout
  make_change(edit changed)
  if changed == @layout { return }
  @history.record(@layout)
  show(changed)
}

pub fn undo() {
  var earlier = copy @layout
  if @history.undo(edit earlier) { show(earlier) }
}

pub fn redo() {
  var later = copy @layout
  if @history.redo(edit later) { show(later) }
}

pub fn start_over() {
  fresh = @puzzle?.start() else Layout(@grid)
  change((edit it) => { it = fresh })
}

fn show(take changed: Layout) {
  if changed.grid != @grid { @selected = none }
  @layout = changed
  if @puzzle is some(puzzle) and @goals.all(goal => goal.is_met) and @solved.add(puzzle) {
    toasts.show("You solved “{puzzle.title}”.", kind: :success)
  }
}

pub fn start(chosen: Puzzle) {
  if not @set_aside.has(chosen) {
    @set_aside[chosen] = Work { layout: chosen.start(), history: no_history() }
  }

  pace.ease_off()
  go_to(chosen)
}

pub fn leave_puzzle() {
  if @puzzle is none { return }
  pace.resume()
  go_to(none)
}

fn go_to(place: Puzzle?) {
  @set_aside[@puzzle] = Work { layout: @layout, history: @history }
  work = @set_aside[place]
  (@puzzle, @selected, @history) = (place, none, work.history)
  show(work.layout)
}

// Asks the stage to act out the verdict.
pub fn demonstrate() { @wants_demonstration = true }

pub fn take_demonstration() -> Bool { replace(edit @wants_demonstration, false) }

pub fn resize(to: Grid) {
  leave_puzzle()
  if to == @grid { return }
  change((edit it) => { it = schemes.carried_over(it, to) })
}

pub fn bring_back(earlier: Layout) {
  leave_puzzle()
  change((edit it) => { it = earlier })
}

pub fn toggle_cut(link: Link) { change((edit it) => it.cut(link, not it.is_cut(link))) }

pub fn toggle_seam_cut(seam: Seam) {
  change((edit it) => it.cut_seam(seam, not it.is_seam_cut(seam)))
}

pub fn toggle_second_lanes(seam: Seam) {
  change((edit it) => it.double(seam, not it.is_doubled(seam)))
}

pub fn follow(scheme: Scheme) { change((edit it) => scheme.apply(edit it)) }

pub table Ban | label: Str                 | pressed: Literal {
  nowhere     | "allowed"                  | "false"
  somewhere   | "banned at some junctions" | "mixed"
  everywhere  | "banned"                   | "true"
}

// How widely a turn is banned, among the junctions that the dials show.
pub fn ban_on(turn: Turn) -> Ban {
  if @selected is some(junction) {
    return if @layout.bans_at(junction).has(turn) { :everywhere } else { :nowhere }
  }

  count = @layout.count_bans(turn)
  if count == 0 {
    :nowhere
  } else if count < @grid.junction_count() {
    :somewhere
  } else {
    :everywhere
  }
}

pub fn toggle_ban(turn: Turn) {
  (is_banned, place) = (ban_on(turn) != :everywhere, @selected)
  change((edit it) => {
    if place is some(junction) {
      it.ban_at(junction, turn, is_banned)
    } else {
      it.ban_everywhere(turn, is_banned)
    }
  })
}
