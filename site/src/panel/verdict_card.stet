// Says whether the layout can knot, and who can still reach whom.
import icons { Icon }
import ../rules/grid { Lane, Seam }
import ../rules/reach { Reach }
import ../rules/turns { turn_between }
import ../session

table Shape       | description: Str {
  clockwise       | "going round clockwise. Ban one of its turns, or cut one of its links."
  anticlockwise   | "going round anticlockwise. Ban one of its turns, or cut one of its links."
  figure_of_eight | "in a figure of eight. Three turns one way make up for a banned turn the other way."
  round_the_world | "all the way round the world. Cut it somewhere, or add second lanes at its seam."
}

fn shape_of(circle: [Lane]) -> Shape {
  if circle.sum(lane => lane.heading.dx) != 0 or circle.sum(lane => lane.heading.dy) != 0 {
    return :round_the_world
  }

  var right_turns = 0
  for k, lane in circle {
    turn = turn_between(lane.heading, circle[(k + 1) % circle.size].heading) else continue
    right_turns += if turn.is_clockwise() { 1 } else { -1 }
  }

  if right_turns > 0 {
    :clockwise
  } else if right_turns < 0 {
    :anticlockwise
  } else {
    :figure_of_eight
  }
}

// The share is rounded up, so that a layout that strands anyone never shows 0%.
fn describe(reach: Reach) -> Text {
  if reach.stranded is none { return "Every junction can reach every other." }
  percent = ((reach.pairs - reach.joined) * 100).ceil_div(reach.pairs)
  "No route for {percent}% of trips, like ○ to □."
}

pub view VerdictCard() {
  <div class="verdict" class.safe={session.survey.is_knot_free()} role="status">
    match session.survey.verdict {
      :knot_free(_) => {
        <h2><Icon name={icons.shield_check}/>"Knot-free"</h2>
        <button
          class="small"
          data-tip="Runs the green tide again."
          on.click={session.demonstrate()}
        >
          "Show why"
        </button>
        <p class="reason">
          "Every move leads to a lane that the green tide reaches later. So worms can never wait in a circle, however heavy the traffic."
        </p>
      }
      :circle(lanes) => {
        <h2><Icon name={icons.refresh_cw}/>"Can knot"</h2>
        <button
          class="small"
          data-tip="Sends worms round the gold circle, to make the knot real."
          on.click={session.demonstrate()}
        >
          "Tie it"
        </button>
        <p class="reason">
          "Worms could wait on each other in these {lanes.size} gold lanes, {shape_of(lanes).description}"
        </p>
      }
    }
    if session.reach is some(reach) {
      <p class="reach" class.stranded={reach.stranded is not none}>
        <Icon name={if reach.stranded is none { icons.check } else { icons.unlink }}/>
        {describe(reach)}
      </p>
      if reach.stranded is not none and Seam.all.all(seam => reach.layout.is_doubled(seam)) {
        <p class="one-seam">"A trip can cross only one seam with second lanes."</p>
      }
    } else {
      <p class="reach"><Icon name={icons.hourglass}/>"Counting the trips…"</p>
    }
  </div>
}
