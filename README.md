# Worms Without Edges

This page shows a computing student how a network can deadlock, and what it costs to prevent that. It's
wormhole routing on a torus, drawn in the browser by WebGPU. Messages crawl like worms over a grid that
wraps around, and you choose the rules that keep them moving. A worm is a train of segments, and at each
tick it moves on by one link if it can.

- A **lane** is one direction of the link between two junctions. A worm holds every lane beneath it
  until its tail has passed.
- A **seam** is where the grid wraps around, so that what leaves one side comes back on the other.
  There's one at the side and one at the top.
- A **knot** is a circle of worms in which each waits for a lane that the next one holds. It never
  comes loose by itself, and the jam behind it spreads.

Your choices make a **layout**. You can ban turns, cut links, or add second lanes at a seam. After each
change the page says whether the layout can knot, and a **trial** measures how much traffic it carries.

## Running it

Run this, and open http://127.0.0.1:8080 in a browser that has WebGPU.

    stet run

Then make the opening grid knot-free, and see what that costs.

1. The panel says "Can knot", and gold arrows show a square in which worms could wait on each other.
2. Click **Across first**, which bans every turn for a worm that's going north or south. The panel still
   says "Can knot", and the gold circle now goes all the way round the world.
3. Click **Cut** beside "Side seam", and then **Cut** beside "Top seam". The panel says "Knot-free" and
   "Every junction can reach every other."
4. Click **Run a trial**. When it ends, the row "1 Across first" has **21.3** under "Delay at 1%" and
   **9%** under "Carries". So at a light load a message takes 21.3 ticks on average, and the layout
   keeps up until each junction makes more than 9 segments in 100 ticks.

From there, try another scheme, the six puzzles, or the Vast grid, which has over two thousand worms.
Press `?` for the colors and the keys. To check a change to the code, run these.

    stet prove    # proves the claims
    stet test     # runs the tests, some of them in Chromium
    stet build && slow/hot_spot_cuts.py site/tmp/site    # times the slowest cuts

## What is proved

These hold for every layout and any traffic. Most are set out in
[guarantee.stet](site/src/rules/guarantee.stet), and `stet prove --list-claims` prints them all. They're
about where worms are at whole ticks, and not about the picture.

1. **A lane belongs to one worm at a time.** A worm holds just the lanes that it's in, and no lane ever
   has two segments in it. Of the worms that want a lane, only the oldest can take it, and it does if
   the lane is free as the tick begins. So a lane may stand empty for a tick.
2. **Every worm keeps all its segments, in order.** When it moves, each takes the place of the one
   ahead. A tick never changes a worm's length or route, and only takes it off before its tail has
   arrived if it's stuck and knots may snap. A worm can only be taken off early as a whole, and
   **Tie it** only takes those that are on its circle or heading for it.
3. **No worm takes a banned turn, lies round one or lies on a cut link,** from its head to its last
   segment, even just after the layout has changed.
4. **A change leaves a worm exactly as it was if its way is still open,** from the turn that its tail
   lies round to its receiver. Any other worm takes a detour or dissolves, and which of the two is only
   tested. One that dissolves doesn't count as delivered or as giving up. A detour ends at the worm's
   own receiver, is at most 8 links longer than what was left just before that change, and leaves the
   worm where it lay, with its length and its age.
5. **The permitted moves are the ones that you'd expect.** A step off one side of the grid comes back
   on the other, and a cut closes both ways. Any move on to the next link is permitted, unless it turns
   back, takes a banned turn, uses a cut link, or breaks the rule for second lanes. By that rule, a worm
   that crosses a seam with second lanes moves over to a second set, which covers the whole grid but
   never crosses such a seam.
6. **A layout is called knot-free only if no circle of lanes can be made of permitted moves.** Otherwise
   the circle that's given really is one. The search that decides this always ends.
7. **On a layout that's called knot-free, worms never knot.** None is stuck or snapped, and while there
   are any worms, at least one moves at each tick. They only ever move on the layout that the verdict
   is about.
8. **Every real knot is found, however large,** by the end of the tick or the change that closes it. A
   knot is only called tight if each of its worms is blocked by one of them. The worms that are called
   stuck are exactly those in a tight knot or queued behind one, and while knots may not snap, no tick
   moves them.
9. **A message gives up only if no permitted route joins its sender to its receiver,** however long
   that route would be, on the layout that the worms are on. Such a trip is called stranded.
10. **If the count of trips finds none stranded, every junction can reach every other,** at every size.
    A count that finishes late is only used if it's of the layout as it now is.
11. **A trial counts each message once.** Those made are those delivered plus those left. Messages are
    left when a load knots, and only then. A load is called knotted exactly when it has a real knot, so
    on a knot-free layout none is left.
12. **A trial gives every layout the same number of messages, tick for tick,** at the same size,
    pattern, Length and load, until a knot ends the load.
13. **No pattern picks a message's own sender as its receiver.** Under Transpose, column c, row r sends
    just to column r, row c, if that's another junction on the grid.

The proofs don't say that any worm is sent, that every worm arrives in the end, or that a trial ends.
Nor do they rule out a panic, which is what an index that's out of range would cause, or a layout of
another size under running worms.

## What is only tested

Every rule in the next section is only tested, and so are these.

- No proof says that the page matches the rules' state, that the panel and the canvas get the same
  verdict, or that each control makes the change that it names. Tests open the page with a GPU, look at
  its picture and its worms' shader, and compare its figures with a network of their own. It has been
  run only on Chromium's software GPU.
- Tests compare routes and detours with slow searches, to see that they arrive, that they're shortest,
  and that a worm which has a detour takes it. They also limit how much searching a change takes.
- A plain search from every sender checks which trips are stranded, and how many.
- A slow model that moves each segment checks a trial's delays, its crossings and when a load ends.
  Other tests check that the same layout gets the same figures, and that a trial leaves the live worms
  alone. Running a trial without a worker has only been tried by hand.
- Tests check how many messages are sent, the counts of knots, deliveries and messages that gave up,
  the lanes that a knot's cord lies on, the textbook schemes, and that each puzzle can be solved.
- Only tests show that the searches end, apart from the verdict's.

## The other rules and limits

### Layouts and controls

- The two dials ban turns everywhere, or at a junction that you've clicked. A click on a link cuts it,
  which puts a no-entry sign on it, and a whole seam can be cut at once.
- The last 200 changes can be undone and redone. Each puzzle keeps its own layout and Undo history, and
  so does your own grid.
- Columns and rows count from 1, for the scheme Odd and even too.
- Another size of grid gets the bans that most junctions in the odd or the even columns have, the seams
  that are mostly cut, and the second lanes. Its traffic starts afresh, as after no other change.
- Every trip is counted, at every size. On Large and Vast a worker does that, and until it's done the
  panel says that it's counting. A closest stranded pair is marked, and among those, one that doesn't
  straddle a seam comes first.
- Second lanes can take routes away, since a trip crosses only one seam that has them. The panel says
  so when both seams have them and trips are stranded.
- You can zoom, and drag for ever in any direction. The mouse only drags while a button is down, even
  if a release never reaches the page. With a keyboard, Tab to the grid, move with the arrow keys, and
  press Enter or Space to click. In a pause, pointing at a worm shows where it's going.
- A puzzle opens with the panel scrolled to its top, where its title, task and goals are.
- A reload opens the same fresh world, without the layouts, trials or solved puzzles. If the GPU is
  lost, those are kept, but the traffic and the view start again.

### Traffic and knots

- A message takes a shortest permitted route, however long. That's chosen when it's sent, and only
  changes for a detour.
- Under Nearby, a receiver is at most 12 columns and 12 rows away. Under Hot spot, one message in ten
  goes to the marked junction, and the rest are Nearby. If a message would go to its own sender, no
  other is made in its place. Puzzles always use Nearby.
- A tick only spends so long on finding routes. So a large grid has fewer worms if many trips are
  roundabout or are stranded by bans, or under Transpose on Vast with its seams cut. A grid that's cut
  in two keeps its crowd.
- If a layout can knot, one circle is drawn in gold, and **Tie it** makes a real knot there. If it
  can't, a green tide shows the reason.
- A real knot gets a cord as it closes, though some close without that warning. Then its worms turn
  red, and those behind them turn gray.
- After 40 ticks a knot snaps, which takes just its own worms and their queue off the grid, so that an
  unwatched world doesn't freeze. That can be turned off.

### What a change does to a worm

The worms follow the layout that's drawn, so changes within one frame count as one. Once a change
shows, no worm is drawn round a banned turn or over a cut link's middle, and no tail is cut short.

- **A change beneath a worm dissolves it,** since its tail has to follow its head. It's beneath if the
  worm is drawn over the middle of the link that's cut, or round the turn that's banned. A worm that
  dissolves gets no pink cross.
- **A change ahead of a worm gives it a detour,** at once, even in a pause. That's a shortest open way
  from its head, or from its sender if it hasn't left. A lane that another worm holds counts as open.
  If every such way is too long, or there's none, the worm dissolves.
- **In a pause, a worm's fate follows just from where it's drawn,** since pausing puts every worm at
  the end of the move that it's making, and so does each step.
- **While they're running, a worm is drawn up to one link behind its place.** Its head already holds
  the link that it's gliding into, so cutting that link or banning the turn into it dissolves the worm.
  Its tail counts for as long as it's drawn on the change. The worm is delivered as its last move
  begins, so a change beneath what's left only takes that out of the picture.
- **A detour never runs a worm into its own body,** which would knot it for certain. It may use one of
  its own lanes again if its tail will have left by then, but it doesn't take a longer way to a lane
  just to give its tail time.
- **The worm keeps its color,** and a ring of that color goes with its head for about a second. It keeps
  its detour if the old way opens again, and may take another after a later change.
- **Detours can close a knot,** on a layout that can knot. That knot is counted at once, and its ticks
  toward a snap start then.
- **All the detours are found in one frame.** Worms that are bound for one receiver share a search. So
  even a cut at Vast's hot spot, among 16,300 worms, holds the picture for only 0.2 to 0.5 seconds. That
  was measured in Chromium with drawing off, on four cores, and it's slowest after a reload.

### Trials

- A trial tries loads of 1%, 2% and so on up to 50%, on the layout, pattern and Length that it began
  with. Each load starts on an empty grid. For 1,000 ticks, each junction makes a message of exactly
  Length segments with a chance of the load divided by Length. The senders and receivers depend only on
  the size, pattern, Length and load, so Nearby takes no notice of cut seams here.
- A message is a worm from the tick that it's made, so it gets older while it waits at its sender. Its
  delay runs until its tail arrives. Alone, that would be its route's links plus its segments.
- A load ends when all its messages have arrived, or when a knot is tight. One that knots early counts
  just the messages that had been made by then.
- The trial ends at the first load that knots, or whose mean delay is over three times the mean alone.
  The layout carries the load before that, or 50% if there's no such load.
- It can't be started in a puzzle, during another trial, or while trips are stranded or being counted.
- It runs in a worker of its own, or a little at a time on the page if that can't be loaded. It takes
  about a second on Medium, and up to a minute on Vast, or a few with the shortest worms.
- The last six are kept. One that's running has a row as well, and only pushes the oldest out when it
  finishes, so Stop loses no other.
- The chart of delay against load goes up to about three times the delay alone, and a point that's
  higher is an arrow above it. A knot is a cross. The results have a column beside the grid in a window
  of 1,240 px or more, and are otherwise at the foot of the panel. They can be hidden.
- Choosing a row brings back its layout, pattern and Length. The worms are dimmed, and each link glows
  by the segments that crossed it, either way, at the load carried or else at 1%. The glow goes if any
  of the three changes, or if the row goes or is chosen again, and Undo doesn't bring it back. A running
  trial's row can be chosen too, and shows the load that it has carried so far.

## The code

It's all in site/src. The folder rules/ works in whole numbers and has no graphics, and its proofs/ has
the longer lemmas.

| To change | Start in rules/ at |
|-|-|
| The grid, and the moves that a layout permits | grid, sizes, layout, schemes |
| Whether a layout can knot, and who can reach whom | survey, verdict, reach |
| How worms move, knot and snap | worm, traffic, knots, network |
| Who sends what, and by which route | settings, patterns, senders, router |
| What a change does to a worm | fate |
| How a detour is found | detours, detour_search, estimates, signposts |
| Trials and puzzles | trial, run, workload, puzzles |

The folder look/ has a file for each thing that's drawn, and world.stet joins it to the rules.
session.stet keeps the student's choices, trials.stet runs and keeps their trials, stage.stet is the
canvas, and panel/ has the controls and the chart.

A module's tests are beside it, and the page's tests are named for their subjects, such as
pointing.tests. Their helpers are in clicking.tests, looking.tests and opening.tests. Tests build their
layouts with rules/samples.tests, and the slow searches are in rules/models.tests.

The page uses Stet's look, icons, tabs, dialog, toasts, tooltips, shortcuts, data table, undo, gestures
and zoom buttons. It leaves extra/zoomable's frame, which is for a picture that has edges, and
extra/panes, since the controls and the results each have one width and gain nothing from a divider.
The chart shows a load's figures in a table and not in tooltips, since curves can lie on each other.
