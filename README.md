# Worms Without Edges

Messages crawl like worms over a grid that wraps around, and each holds every lane beneath it until
its tail has passed. If a few of them come to wait on each other in a circle, they're knotted for
good, and the jam spreads. It's wormhole routing on a torus, drawn in the browser by WebGPU.

- **Ban turns** on the two dials, everywhere or at a junction that you've clicked, or pick a scheme
  from the textbooks. **Click a link** to cut it, which puts a no-entry sign on it. **Add second lanes**
  at a seam, or cut all along it. The last 200 changes can be undone and redone. Worms whose way a
  change closes take a detour if they can.
- After each change, the page says whether the layout can knot. If it can, one circle is drawn in
  gold, and **Tie it** fills that circle with worms. If it can't, a green tide shows the reason.
- Real knots get a cord as they close, then turn red, and the worms behind them turn gray.
- Choose who sends to whom, and **Run a trial** to see what a layout costs, as a chart of delay against
  load. Choose a trial's row, and the grid glows where its traffic went.
- Drag for ever in any direction, zoom, pause to see where a worm is going, try six puzzles, or choose
  the vast grid, which has over two thousand worms on it at once.
- With a keyboard, Tab to the grid, move with the arrow keys, and press Enter or Space to click.

To run it:

    stet run      # serves it at http://127.0.0.1:8080
    stet prove    # proves the claims
    stet test     # runs the tests, some of them in Chromium
    stet build && slow/hot_spot_cuts.py site/tmp/site    # times the slowest cuts

## What to expect

- **A message takes a shortest permitted route, however long,** and only gives up if it has none. A
  tick only spends so long on finding routes, so a large grid has fewer worms if many trips are
  roundabout or are stranded by bans, or under Transpose on Vast with its seams cut. A grid that's cut
  in two keeps its crowd.
- **The pattern says who sends to whom.** Under Nearby, a receiver is at most 12 columns and 12 rows
  away. Under Transpose, column c, row r sends to column r, row c, if that's on the grid. Under Hot spot,
  one message in ten goes to the marked junction, and the rest are Nearby. A message to its own sender
  isn't made, and no other is made in its place. Puzzles always use Nearby.
- **Every trip is counted, at every size.** On Large and Vast a worker does that, and until it's done
  the panel says that it's counting. A closest stranded pair is marked, and among those, one that
  doesn't straddle a seam comes first.
- **Second lanes can take routes away,** since a trip crosses only one seam that has them. The panel
  says so when both seams have them and trips are stranded.
- **A reload opens the same fresh world,** without the layouts, trials or solved puzzles. If the GPU is
  lost, those are kept, but the traffic and the view start again.
- **A knot may close without a warning** on the tick before.
- **Pausing puts every worm at the end of the move that it's making,** and so does each step.
- **A puzzle opens with the panel scrolled to its top,** where its title, task and goals are.
- **The mouse only drags the grid while a button is down,** even if a release never reaches the page.

## Detours

- **When any change closes the way ahead of a worm, it takes a shortest open way** from its head to the
  same receiver, at once, even in a pause. One that hasn't left its sender starts from there. A lane
  that another worm holds counts as open.
- **A detour is at most 8 links longer than what was left** just before that change. A worm that has no
  such way dissolves, with no pink cross, and isn't counted as delivered or as giving up.
- **A worm also dissolves if the change is beneath it,** as when it's drawn over the middle of the link
  that's cut, or round the turn that's banned, since its tail has to follow its head. One that's wholly
  past is untouched. So once a change shows, no worm is drawn round a banned turn or over a cut link's
  middle.
- **While they're running, a head counts as having finished its move.** It already holds the link that
  it's gliding into, so cutting that link or banning the turn into it dissolves the worm, though its
  head may be drawn up to a link short. In a pause, a worm's fate follows just from where it's drawn.
- **A running worm is delivered as its last move begins.** A change beneath what's left of its tail
  takes that out of the picture, and the delivery stands.
- **A detour never runs a worm into its own body,** which would knot it for certain. It may use one of
  its own lanes again if its tail will have left by then, but it doesn't take a longer way to a lane
  just to give its tail time.
- **It's the same worm, with the same color and age.** A ring of that color goes with its head for about
  a second. It keeps its detour if the old way opens again, and may take another after a later change.
- **Detours can close a knot,** on a layout that can knot. That knot is counted at once, and its 40
  ticks start then.
- **The worms follow the layout that's drawn,** so changes within one frame count as one.
- **All the detours are found in that frame.** Worms that are bound for one receiver share a search, so
  even a cut at Vast's hot spot only holds the picture for up to about half a second.

These are the seconds that it was held by cutting the hot spot's west, north and south links in turn,
and then choosing Across first. They're for Vast with West first, paused, in Chromium with drawing off,
on four cores. `slow/hot_spot_cuts.py` measures the first two rows, which give the range of three runs.

| Crowding, Length | Worms | Browser | West | North | South | Across first |
|-|-|-|-|-|-|-|
| 80, 2 | 16,300 | fresh | 0.28 to 0.36 | 0.25 to 0.30 | 0.21 to 0.33 | 0.20 to 0.25 |
| 80, 2 | 16,300 | reloaded | 0.35 to 0.45 | 0.41 to 0.47 | 0.26 to 0.27 | 0.24 to 0.31 |
| 40, 7 | 2,300 | fresh | 0.08 | 0.13 | 0.13 | 0.10 |
| 40, 7 | 2,300 | reloaded | 0.10 | 0.23 | 0.18 | 0.12 |

## Trials

- **A trial tries loads of 1%, 2% and so on up to 50%,** on the layout, pattern and Length that it began
  with. Each load starts on an empty grid. For 1,000 ticks, each junction makes a message of exactly
  Length segments with a chance of the load divided by Length. The messages depend only on the size,
  pattern, Length and load, so Nearby takes no notice of cut seams here.
- **A message is a worm from the tick that it's made,** so it gets older while it waits at its sender.
  Its delay runs until its tail arrives. Alone, that would be its route's links plus its segments.
- **A load ends when all its messages have arrived, or when a knot is tight.** One that knots early
  counts just the messages that had been made by then.
- **The trial ends at the first load that knots, or whose mean delay is over three times the mean
  alone.** The layout carries the load before that, or 50% if there's no such load.
- **It can't be started** in a puzzle, during another trial, or while trips are stranded or being
  counted.
- **It runs in a worker of its own,** or a little at a time on the page if that can't be loaded. It
  takes about a second on Medium, and up to a minute on Vast, or a few with the shortest worms.
- **The last six are kept.** One that's running has a row as well, and only pushes the oldest out when
  it finishes, so Stop loses no other.
- **The chart's delays go up to about three times the delay alone,** so an overloaded point that's
  higher is an arrow above it. A knot is a cross. The results have a column beside the grid in a window
  of 1,240 px or more, and are otherwise at the foot of the panel. They can be hidden.
- **Choosing a row** brings back its layout, pattern and Length, and each link glows by the segments
  that crossed it, either way, at the load carried or else at 1%. The glow goes if any of the three
  changes, or if the row goes or is chosen again. Undo doesn't bring it back. The worms are dimmed
  meanwhile. A running trial's row can be chosen too, and shows the load that it has carried so far.

## The rules that it keeps

These are proved, for every layout and any traffic. Most are set out in
[guarantee.stet](site/src/rules/guarantee.stet), and the rest are claims in the files beside it and in
world.stet. `stet prove --list-claims` prints them.

1. **A lane belongs to one worm at a time.** A worm holds just the lanes that it's in, and no lane ever
   has two segments in it. Of the worms that want a lane, only the oldest can take it, and it does if
   the lane is free as the tick begins.
2. **Every worm keeps all its segments, in order.** When it moves, each takes the place of the one
   ahead. A tick never changes a worm's length or route, and only takes it off before its tail has
   arrived if it's stuck and knots may snap. A worm can only be taken off early as a whole, and
   **Tie it** only takes those that are on its circle or heading for it.
3. **No worm takes a banned turn, lies round one or lies on a cut link,** from its head to its last
   segment, even just after the layout has changed. A change at a whole tick leaves a worm exactly as
   it was if its way is still open, from the turn that its tail lies round to its receiver. Any other
   worm takes a detour or dissolves, and which of the two is only tested. One that dissolves doesn't
   count as delivered or as giving up. **A detour ends at the worm's own receiver,** is at most 8 links
   longer than what was left, and leaves the worm where it lay, with its length and its age.
4. **The permitted moves are the ones that you'd expect.** A step off one side of the grid comes back
   on the other, and a cut closes both ways. Any move on to the next link is permitted, unless it turns
   back, takes a banned turn, uses a cut link, or breaks the rule for second lanes. That rule is under
   "Choices that the brief left open".
5. **A layout is called knot-free only if no circle of lanes can be made of permitted moves.** Otherwise
   the circle that's given really is one. The search that decides this always ends.
6. **On a layout that's called knot-free, worms never knot.** None is stuck or snapped, and while there
   are any worms, at least one moves at each tick. They only ever move on the layout that the verdict
   is about.
7. **Every real knot is found, however large,** by the end of the tick or the change that closes it. A
   knot is only called tight if each of its worms is blocked by one of them. The worms that are called
   stuck are exactly those in a tight knot or queued behind one, and while knots may not snap, no tick
   moves them.
8. **A message gives up only if no permitted route joins its sender to its receiver,** however long
   that route would be, on the layout that the worms are on.
9. **If the count finds no trip without a route, every junction can reach every other,** at every size.
   A count that finishes late is only used if it's of the layout as it now is.
10. **A trial counts each message once.** Those made are those delivered plus those left. Messages are
    left when a load knots, and only then. A load is called knotted exactly when it has a real knot, so
    on a knot-free layout none is left.
11. **A trial gives every layout the same number of messages, tick for tick,** at the same size,
    pattern, Length and load, until a knot ends the load.
12. **No pattern picks a message's own sender as its receiver,** and Transpose picks just the junction
    with the column and the row swapped, if that's another one on the grid.

The rules are about where worms are at whole ticks, which is where a pause shows them. While they're
running the picture glides between ticks, so a moving worm is drawn up to one link behind that. A change
then also dissolves the worms whose tails are still drawn on it, and picking those is only tested.

The proofs don't say that any worm is sent, that every worm arrives in the end, or that a trial ends.
Nor do they rule out a panic, which is what an index that's out of range would cause, or a layout of
another size under running worms.

These are only tested:

- That the panel and the canvas are given the same verdict, that each control makes the change that it
  names, and that a change of layout only starts the traffic afresh if it's to another size. Tests
  compare the page's figures with a network of their own, through bans, cuts, undo, redo, puzzles and
  a change of size.
- The warning of a knot that's about to close, which some knots don't get, the lanes that a knot's cord
  lies on, and the counts of knots, deliveries and messages that gave up. That a snap comes after 40
  ticks and takes just its own jam, and that **Tie it** ties one.
- That a worm takes a detour whenever it has one, that it's a shortest, and that it keeps clear of the
  worm's own body. Tests compare those with a slow search, which also leaves out the ways that only
  give a tail time to clear. A worm's color and its ring are only tested too.
- That a worm's fate follows from where it's drawn, that none is drawn round a banned turn or over a
  cut link's middle, and that no tail is cut short. Tests ask the worms' shader what it draws, paused
  and running. How much searching a change takes is only tested too.
- That new worms' routes reach their receivers and are as short as they can be, how many messages
  are sent and how far, cutting a whole seam, the textbook schemes, and that each puzzle can be
  solved.
- That the trips that are counted as stranded really are, how many there are, and which pair is marked.
  Tests compare those with a plain search from every sender.
- That a trial's messages have the same senders and receivers on every layout, and how often they're
  made. Its delays, its links' crossings and when a load ends are compared with a slow model that moves
  each segment. The rule of three times, and which load's crossings are kept, have tests of their own.
- That the same layout gets the same figures, and that a trial leaves the live worms alone. A trial is
  a function of its own copy of the layout, and can reach nothing else. Running one without a worker
  has only been tried by hand.
- That the other searches end: those for knots, for routes, for detours and their signposts, for the
  count and for a circle that's easier to see.
- All that's on the page. No proof says that the picture or the panel matches the rules' state, so
  tests open the page with a GPU, read its text, and look in the picture for each kind of thing in it.
  It has been run only on Chromium's software GPU.

## Choices that the brief left open

- A link has a lane each way. A worm that crosses a seam with second lanes moves over to a second set,
  which covers the whole grid but never crosses such a seam. So it crosses only one of them on a trip.
- A worm's route is chosen when it's sent, and only changes for a detour. It never turns back. The
  oldest worm gets a lane that two want, even if the lane then has to stand empty for a tick.
- Columns count from 1, for Odd and even too. Another size of grid gets the bans that most junctions
  in the odd or the even columns have, the seams that are mostly cut, and the second lanes.
- Each puzzle keeps its own layout and Undo history, and so does the student's own grid.
- After 40 ticks a knot snaps, which takes its worms and their queue off the grid, so that an
  unwatched world doesn't freeze. That can be turned off.

## The code

It's all in site/src. rules/ has the grid, the traffic and the checks, in whole numbers and with no
graphics, and its proofs/ has the longer lemmas. look/ has a file for each thing that's drawn, and
world.stet joins the two. session.stet keeps the student's choices, trials.stet runs and keeps their
trials, stage.stet is the canvas, and panel/ has the controls and the chart.

The page uses Stet's look, icons, tabs, dialog, toasts, tooltips, shortcuts, data table, undo, gestures
and zoom buttons. It leaves extra/zoomable's frame, which is for a picture that has edges, and
extra/panes, since the controls and the results each have one width and gain nothing from a divider.
The chart shows a load's figures in a table and not in tooltips, since curves can lie on each other.
