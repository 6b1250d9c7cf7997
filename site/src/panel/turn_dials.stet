// The eight turns, drawn as the two circles that they make. Pressing a turn bans it or allows it.
import ../rules/schemes { Scheme }
import ../rules/turns { Turn }
import ../session

// Each dial's turns are listed by rows, from its top left corner.
const clockwise: [Turn; 4] = [:north_east, :east_south, :west_north, :south_west]
const anticlockwise: [Turn; 4] = [:west_south, :north_west, :south_east, :east_north]

pub view TurnDials() {
  <section>
    <header>
      <h3>"Turns"</h3>
      if session.selected is some(junction) {
        <span class="scope chosen">
          "at column {session.grid.column_number(junction)}, row {session.grid.row_number(junction)}"
        </span>
        <button class="link end" on.click={session.select(none)}>"Everywhere"</button>
      } else {
        <span class="scope">"click one to ban it everywhere"</span>
      }
    </header>
    <div class="dials">
      <Dial label="Right turns" turns={clockwise}/>
      <Dial label="Left turns" turns={anticlockwise}/>
    </div>
    <div class="schemes" role="group" aria-label="Textbook schemes">
      for scheme in Scheme.all {
        <button
          class="small"
          data-tip={scheme.rule}
          aria-pressed={scheme.is_followed_by(session.layout)}
          on.click={session.follow(scheme)}
        >
          {scheme.label}
        </button>
      }
    </div>
  </section>
}

view Dial(label: Str, turns: [Turn]) {
  <div class="dial" role="group" aria-label={label}>
    for turn in turns {
      ban = session.ban_on(turn)
      <button
        class="plain turn ban-{ban.name}"
        aria-label="Ban {turn.from.name} to {turn.to.name}"
        aria-pressed={ban.pressed}
        data-tip="Going {turn.from.name}, turn {turn.to.name}: {ban.label}"
        on.click={session.toggle_ban(turn)}
      >
        <Arrow turn={turn}/>
      </button>
    }
    <span aria-hidden="true">{label}</span>
  </div>
}

view Arrow(turn: Turn) {
  // A point that's this far from the arrow's corner, along the way in and along the way out.
  fn at(inward: Int, outward: Int) -> Text {
    (from, to) = (turn.from, turn.to)
    "{from.dx * (inward + 11) + to.dx * (outward - 11)} {from.dy * (inward + 11) + to.dy * (outward - 11)}"
  }

  <svg viewBox="-24 -24 48 48" aria-hidden="true">
    <path class="way" d="M {at(-28, 0)} L {at(-16, 0)} Q {at(0, 0)} {at(0, 16)} L {at(0, 28)}"/>
    <path class="tip" d="M {at(-6, 22)} L {at(0, 29)} L {at(6, 22)}"/>
    <path class="cross" d="M {at(-10, -2)} L {at(2, 10)} M {at(2, -2)} L {at(-10, 10)}"/>
  </svg>
}
