// What the student has chosen. The panel and the canvas both change it through these functions.
import ./rules/grid { Grid, Link }
import ./rules/layout { Layout }
import ./rules/survey { Survey }

pub var layout = Layout(Grid { width: 24, height: 16 })
pub live grid = @layout.grid
pub live survey = Survey.of(@layout)

// This goes up at each change to the layout, so that the stage needn't compare it at every frame.
pub var revision = 0

fn change(make_change: fn(edit Layout)) {
  var changed = copy @layout
  make_change(edit changed)
  if changed == @layout { return }
  @layout = changed
  @revision += 1
}

pub fn toggle_cut(link: Link) { change((edit it) => it.cut(link, not it.is_cut(link))) }
