// The list of puzzles, and the card for the one that's being tried.
import icons { Icon }
import ../rules/puzzles { Puzzle }
import ../session

// The card is at the top of the panel, which may have been scrolled a long way down.
fn open(puzzle: Puzzle) {
  session.start(puzzle)
  Window.scroll("panel", 0, 0)
}

pub view PuzzleList(on.start) {
  <ol class="puzzles">
    for puzzle in Puzzle.all {
      is_solved = session.solved.has(puzzle)
      <li>
        <button
          aria-label="{puzzle.title}{if is_solved { ", solved" } else { "" }}"
          class.met={is_solved}
          on.click={
            open(puzzle)
            on.start()
          }
        >
          <Icon name={if is_solved { icons.circle_check } else { icons.circle }}/>
          <strong>{puzzle.title}</strong>
          <small>{puzzle.task}</small>
        </button>
      </li>
    }
  </ol>
}

pub view PuzzleCard(puzzle: Puzzle) {
  <section class="puzzle">
    <header>
      <h2>{puzzle.title}</h2>
      if session.solved.has(puzzle) and Puzzle.all.get(Int(puzzle) + 1) is some(next) {
        <button class="link end" on.click={open(next)}>"Next puzzle"</button>
      }
      <button class="link end" on.click={session.leave_puzzle()}>"Leave"</button>
    </header>
    <p class="muted">{puzzle.task}</p>
    <ul>
      for k, goal in session.goals key k {
        <li class.met={goal.is_met}>
          <Icon name={if goal.is_met { icons.circle_check } else { icons.circle }}/>
          <span class="sr-only">
            if goal.is_met { "Done: " } else { "To do: " }
          </span>
          {goal.label}
        </li>
      }
    </ul>
  </section>
}
