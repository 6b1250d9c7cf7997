// The trial that's running, those that are kept, and the one whose links glow.
import worker
import ./pace
import ./rules/survey { Survey }
import ./rules/trial { Bench, Trial }
import ./rules/workload { Workload }
import ./session

const most_kept = 6

// How much work is done at a time. Without a worker, it has to fit between two frames.
const effort_in_worker = 300_000
const effort_on_page = 10_000

// Trials are numbered from 1. One that's stopped gives its number to the next.
pub data Row { key number: Int, trial: Trial }

pub var running: Row? = none
var finished: List<Row> = []

// The newest is first.
pub live rows = if @running is some(row) { [row] + @finished } else { @finished }

pub live workload = Workload {
  grid: session.grid,
  pattern: pace.settings.pattern,
  length: pace.settings.length,
}

// The trials that share the chart.
pub live comparable = @rows.filter(row => row.trial.workload == @workload)

var last_chosen: Int? = none

// A row is only chosen while the grid has its layout, pattern and Length.
pub live chosen = @comparable.first_where(
  row => row.number == @last_chosen and row.trial.survey.layout == session.layout
)

pub live crossings = @chosen?.trial.crossings else List<Int>()

// Once it has gone, the glow doesn't come back by itself when those are as they were.
task forget_choice {
  restart on @chosen?.number

  if @chosen is none { @last_chosen = none }
}

pub fn choose(number: Int) {
  if @chosen?.number == number {
    @last_chosen = none
  } else if @rows.first_where(row => row.number == number)?.trial is some(trial) {
    // Leaving a puzzle puts back the pace from before it, so that has to come first.
    session.bring_back(trial.survey.layout)
    pace.set_pattern(trial.workload.pattern)
    pace.set_length(trial.workload.length)
    @last_chosen = number
  }
}

pub table Obstacle | reason: Str {
  in_puzzle        | "Leave the puzzle to run a trial."
  busy             | "A trial is running."
  counting         | "The trips are still being counted."
  stranded         | "Some trips have no route."
}

// Why a trial can't be started now.
pub live obstacle: Obstacle? = if session.puzzle is not none {
  :in_puzzle
} else if @running is not none {
  :busy
} else if session.reach is none {
  :counting
} else if session.reach?.stranded is not none {
  :stranded
} else {
  none
}

pub fn start() {
  if @obstacle is none {
    measure((@finished.first()?.number else 0) + 1, session.survey, @workload)
  }
}

pub fn stop() {
  measure.stop()
  @running = none
}

// A trial has a worker of its own, so a count of trips never has to queue behind it.
action measure(number: Int, survey: Survey, asked: Workload) {
  skip if running

  @running = Row { number, trial: Trial(survey, asked) }
  var kept = await worker.keep(() => Bench(survey, asked))
    else return await measure_on_page(number, Bench(survey, asked))
  while @running is not none {
    if await kept.run((edit bench) => bench.work(effort_in_worker)) is some(trial) {
      record(Row { number, trial })
    }
  }
}

// This is for when the worker can't be loaded.
fn measure_on_page(number: Int, take bench: Bench) {
  while @running is not none {
    await sleep(1ms)
    if bench.work(effort_on_page) is some(trial) { record(Row { number, trial }) }
  }
}

fn record(take row: Row) {
  if row.trial.is_over() {
    @finished.insert(0, row)
    @finished.truncate(most_kept)
    @running = none
  } else {
    @running = row
  }
}
