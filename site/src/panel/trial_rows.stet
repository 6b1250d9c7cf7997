// The table of trials, with what each was run on and what it found.
import fields
import extra/data_table
import ../rules/grid { Seam }
import ../rules/layout { Layout }
import ../rules/schemes { Scheme }
import ../rules/sizes { GridSize }
import ../rules/trial { Trial }
import ../rules/workload { Workload }
import ../trials { Row }
import ./badge { Badge }

data Summary {
  number: Int,
  bans: Text,
  is_knot_free: Bool,
  setting: Text,
  delay: Text,
  carries: Text,
  remark: Text,
}

Summary is fields.Fields

fn Summary.of(row: Row) -> Summary {
  trial = row.trial
  layout = trial.survey.layout
  Summary {
    number: row.number,
    bans: bans_in(layout),
    is_knot_free: trial.survey.is_knot_free(),
    setting: "{name_of(trial.workload)}, {seams_and_cuts(layout)}",
    delay: trial.points.first()?.mean_delay()?.to_fixed(1) else "–",
    carries: carries(trial),
    remark: remark(trial),
  }
}

pub fn name_of(workload: Workload) -> Text {
  size = GridSize.all.first_where(it => it.grid() == workload.grid)?.label else "Puzzle"
  "{size}, {workload.pattern.label}, Length {workload.length}"
}

pub fn bans_in(layout: Layout) -> Str {
  Scheme.all.first_where(scheme => scheme.is_followed_by(layout))?.label else "Own bans"
}

fn seams_and_cuts(layout: Layout) -> Text {
  cut = Seam.all.filter(seam => layout.is_seam_cut(seam))
  doubled = Seam.all.filter(seam => layout.is_doubled(seam))
  var parts = List<Text>()
  if not cut.is_empty() { parts.push("{which(cut)} cut") }
  if not doubled.is_empty() { parts.push("second lanes at {which(doubled)}") }
  if parts.is_empty() { parts.push("plain seams") }

  count = layout.count_cuts() - cut.sum(seam => layout.grid.links_across(seam).size)
  noun = if cut.is_empty() { "cut" } else { "other cut" }
  parts.push(if count == 0 { "no {noun}s" } else { count.with_noun(noun, "{noun}s") })
  parts.join(", ")
}

fn which(seams: [Seam]) -> Text {
  if seams is [seam] { "{seam.name} seam" } else { "both seams" }
}

fn carries(trial: Trial) -> Text {
  if not trial.is_over() {
    "–"
  } else if trial.carried() == 0 {
    "under 1%"
  } else {
    "{trial.carried()}%"
  }
}

fn remark(trial: Trial) -> Text {
  if not trial.is_over() { return "Trying {trial.points.size + 1}%…" }
  if trial.points.last() is some(last) and last.is_knotted { "Knotted at {last.load}%" } else { "" }
}

pub view TrialRows() {
  live columns = [
    data_table.column("bans", "Trial", sortable: false, cell_class: "wrap"),
    data_table.column("delay", "Delay at 1%", sortable: false, numeric: true),
    data_table.column("carries", "Carries", sortable: false, numeric: true),
  ]
  live summaries = trials.rows.map(row => Summary.of(row))
  live table = data_table.table(@summaries, summary => "{summary.number}", @columns)

  <data_table.Table table={@table} label="Trials" cards={false} class="trial-rows">
    view cell(summary, field) {
      match field {
        "bans" => {
          <button
            class="plain row-link"
            aria-pressed={trials.chosen?.number == summary.number}
            on.click={trials.choose(summary.number)}
          >
            <strong><Badge number={summary.number}/>" {summary.bans}"</strong>
          </button>
          <span class="knots" class.safe={summary.is_knot_free}>
            if summary.is_knot_free { "Knot-free" } else { "Can knot" }
          </span>
          <small>{summary.setting}</small>
        }
        "delay" => <span class="delay">{summary.delay}</span>
        else => {
          <span class="carries">{summary.carries}</span>
          if not summary.remark.is_empty() { <small class="remark">{summary.remark}</small> }
        }
      }
    }
  </data_table.Table>
}
