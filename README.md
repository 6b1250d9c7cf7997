# Worms Without Edges

Messages crawl like worms over a grid that wraps around, and each holds every lane beneath it until
its tail has passed. If a few of them come to wait on each other in a circle, they're knotted for
good, and the jam spreads. It's wormhole routing on a torus, drawn in the browser by WebGPU.

- **Ban turns** on the two dials, everywhere or at a junction that you've clicked, or pick a scheme
  from the textbooks. **Click a link** to cut it. **Add second lanes** at a seam, or cut all along it.
- After each change, the page says whether the layout can knot. If it can, one circle is drawn in
  gold, and **Tie it** fills that circle with worms. If it can't, a green tide shows the reason.
- Real knots get a cord as they close, then turn red, and the worms behind them turn gray.
- Drag for ever in any direction, zoom, pause to see where a worm is going, try six puzzles, or choose
  the vast grid, which has over two thousand worms on it at once.

To run it:

    stet run      # serves it at http://127.0.0.1:8080
    stet prove    # proves the claims
    stet test     # runs the tests, some of them in Chromium

## The rules that it keeps

These are proved, for every layout and any traffic. Most are set out in
[guarantee.stet](site/src/rules/guarantee.stet), and the rest are in traffic.stet, worm.stet and
verdict.stet beside it.

1. **A lane belongs to one worm at a time.** A worm holds just the lanes that it's in, and no lane ever
   has two segments in it.
2. **Every worm keeps all its segments, in order.** When it moves, each takes the place of the one
   ahead. A tick of the traffic never changes a worm's length or route, or removes it before its tail
   has arrived. A worm can only be taken off early as a whole.
3. **No worm takes a banned turn or lies on a cut link,** even just after the layout has changed.
4. **A layout is called knot-free only if its lanes' dependencies have no cycle.** Otherwise the circle
   that's given really is one, made of permitted moves.
5. **On a knot-free layout, worms never knot,** and while there are any, at least one moves at each
   tick.

These are only tested:

- That the check comes to an end.
- Which junction is next to which, which link a lane is on, and where the second lanes begin and end.
  The proofs take those as they're written.
- That every real knot is found, that it's noticed as it closes, and who is stuck behind it. It's
  proved that a knot that's called tight is a real one.
- That routes are as short as they can be, the count of trips that have no route, the textbook
  schemes, and that each puzzle can be solved.
- All that's on the page. No proof says that the picture or the panel matches the rules' state, so
  tests open the page with a GPU, read its text, and look in the picture for each kind of thing in it.
  It has been run only on Chromium's software GPU.

## Choices that the brief left open

- A link has a lane each way. A worm that crosses a seam with second lanes moves over to a second set,
  which covers the whole grid but never crosses such a seam. So it crosses only one of them on a trip.
- A worm's route is chosen when it's sent, and it never turns back. The oldest worm gets a lane that
  two want.
- A change to the layout recalls the worms whose way it closes, and they dissolve.
- After 40 ticks a knot snaps, which takes its worms and their queue off the grid, so that an
  unwatched world doesn't freeze. That can be turned off.
- A message goes at most 12 columns and 12 rows, and gives up if it has no route of 48 links or fewer.
  On the two large grids, the share of trips that have no route is worked out from 12 senders. The
  knot check is exact at every size.

## The code

It's all in site/src. rules/ has the grid, the traffic and the checks, in whole numbers and with no
graphics. look/ has a file for each thing that's drawn, and world.stet joins the two. session.stet
keeps the student's choices, stage.stet is the canvas, and panel/ has the controls.

The page uses Stet's look, icons, tabs, dialog, toasts, tooltips, shortcuts, undo, gestures and zoom
buttons. It leaves extra/zoomable's frame, which is for a picture that has edges, and extra/panes,
since the panel's controls have one width and gain nothing from a divider.
