// What each trial on the chart found at one load.
import fields
import extra/data_table
import ../trials { Row }
import ./badge { Badge }
import ./trial_rows { bans_in }

data Figures { number: Int, bans: Text, made: Text, delivered: Text, left: Text, delay: Text }

Figures is fields.Fields

// The trials that haven't tried this load are left out.
fn figures_at(rows: [Row], load: Int) -> List<Figures> {
  rows.filter_map(row => {
    point = try row.trial.points.get(load - 1)
    Figures {
      number: row.number,
      bans: bans_in(row.trial.survey.layout),
      made: point.made.with_commas(),
      delivered: point.delivered.with_commas(),
      left: point.left.with_commas(),
      delay: point.mean_delay()?.to_fixed(1)
        else (if point.is_knotted { "knotted" } else { "none" }),
    }
  })
}

// The same figures, for a screen reader.
pub fn in_words(load: Int) -> Text {
  sentences = figures_at(trials.comparable, load).map(
    it => " Trial {it.number}: {it.made} made, {it.delivered} delivered, {it.left} left, mean delay {it.delay}."
  )
  "At {load}%." + sentences.join("")
}

pub view LoadFigures(load: Int) {
  live columns = [
    data_table.column("number", "At {load}%", sortable: false),
    data_table.column("made", "Made", sortable: false, numeric: true),
    data_table.column("delivered", "Delivered", sortable: false, numeric: true),
    data_table.column("left", "Left", sortable: false, numeric: true),
    data_table.column("delay", "Mean delay", sortable: false, numeric: true),
  ]
  live found = figures_at(trials.comparable, load)
  live table = data_table.table(@found, figures => "{figures.number}", @columns)

  <data_table.Table table={@table} label="Messages at {load}%" cards={false} class="load-figures">
    view cell(figures, field) {
      if field == "number" {
        <Badge number={figures.number}/>" {figures.bans}"
      } else {
        "{@table.cell_text(figures, field)}"
      }
    }
  </data_table.Table>
}
