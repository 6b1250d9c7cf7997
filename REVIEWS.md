# Reviews

## 2027-01-09, after the ticket for detours

I read the rules and the page, and tried the built site in Chromium and in test tabs. Columns and rows
count from 1. The times are of the longest frame, with the GPU's drawing turned off.

These turned up nothing:

- About 29,000 worms on Small whose way was closed, among random bans and cut seams. Wherever a better
  way would have had at most 22 links, I searched every way, and found none that the program missed.
- 24,000 random changes under traffic, on four sizes of grid. Each of 3,980 knots was counted once and
  was gone in time, no worm knotted on itself, and **Tie it** tied its circle all 3,752 times.
- About 7,800 random clicks and slider moves, a resized window, and 30 quick cuts on Vast during a count.
- The ticket's case 7 (21.3 and 9%), choosing its row and undoing that, and two trials on Vast.

### Bugs

**1. A cut just ahead of a worm dissolves it, though it could go round.**

- Input: open the page and pause before its first tick, as `looking.open()` and a click on Pause do. A
  blue worm is going west along row 10 to column 5, and its head is drawn short of the junction in
  column 10. Cut the link beyond that junction, between columns 9 and 10, on which no worm is drawn.
- Right answer: the worm stays, with a ring, and turns off at column 10, which needs 2 more links. The
  ticket, the help and README.md all say that a worm whose way ahead is closed takes a detour from
  wherever its head is. README.md's exception is for a worm that lies on the link.
- What it did: the worm dissolved, and "worms" went from 84 to 83. Two worms further off took detours.
- A ban does the same. In that pause, ban north to west at column 10, row 11 alone. The worm that's
  coming north, and hasn't reached that junction, dissolves.
- It isn't special to the first tick. Every moving worm is drawn short of such a junction for about the
  first third of each tick, and stepping with "." stays at the same point in the tick.

**2. On Vast, one cut can freeze the page for 1 to 7 seconds.**

- Input: Crowding 80, Length 2, Speed 30, Hot spot, Vast and West first. Wait 25 s, for about 16,300
  worms. Cut the west, north and south links of the hot spot (column 65, row 41), in that order. Then
  reload the page and do it all again. It makes no difference whether it's paused.
- Right answer: the ticket says that on Vast "a change must still show without a noticeable pause".
- What it did: in a fresh browser the three cuts took about 0.3, 0.4 and 0.9 to 1.0 s. After the reload
  they took about 0.4, 1.9 and 7.1 to 7.4 s, in each of five runs. A frame with no change took under
  0.1 s. A reload before the first go didn't slow it, and nor did a second go without a reload.
- With fewer worms, after such a reload, the third cut took 2.4 s at Crowding 40 and Length 3, and 2.0 s
  at Crowding 80 and Length 7. At the opening 40 and 7 it took 0.8 s, or 0.3 s in a fresh browser.
- README.md owns up to "half a second or more", and only with the most and the shortest worms.

**3. Undo stops after 200 changes, without warning.** It's a small one.

- Input: on Medium, cut 216 links one at a time, and then press Undo until it's disabled.
- Right answer: the grid is whole again, since README.md says "Any change can be undone and redone".
- What it did: Undo was disabled after 200 presses, so the first 16 cuts can't be undone. Neither
  README.md nor the help gives a limit.

### For the owner to decide

README.md names each of these.

- **The first half of the ticket's case 8 fails under Nearby,** the opening pattern. Cutting Vast's side
  seam gave no detours, and 85 worms dissolved. The ticket's own limit of 8 links forces that.
- **A worm can dissolve though it has a way within the limit,** if that way has to give its tail time to
  clear. A worm of 7 segments goes from column 4, row 4 east to column 6, south, and west to column 5,
  row 5, and its head has reached column 6. Cut all its receiver's links but the north one, the north
  link of column 5, row 4, and the west and south links of its sender, and ban west to south at column
  5, row 4. It dissolves, though 8 links (E N W W W S E S) would do where it had 2. I had to build this
  by hand, and none of the random detours above met it.
- **A reload loses every layout, trial and solved puzzle,** with no warning.

## 2027-01-09, a second look at the same code

I looked where the review above didn't: worms' tails, the puzzles, the keyboard, touch, small windows,
the workers, slow trials and a long run. I used the built site in Chromium and test tabs, with the GPU's
drawing turned off except for pictures. I didn't try the three bugs above again.

These turned up nothing:

- Six trials on Vast, with every pattern and Lengths of 2 and 7. They took 8 to 52 s, but for 183 s with
  Length 2 and second lanes, which is within what README.md says.
- 41 trials in a row and 15 that were stopped, which left no pile of workers. With the server gone, a
  trial on Medium gave the same figures, and Vast was counted with frames of at most 0.55 s.
- Nine minutes on Vast at Speed 30, with 750,000 deliveries. Memory stayed level.
- Holding Undo and Redo across changes of size, choosing a running trial's row from a puzzle, and the
  shortcuts from a slider, a switch, the help and a button that has just been disabled.
- Cutting every link of "Scissors only". After 16,000 random cuts there, no circle was a figure of eight,
  which the panel would have put down to a ban.
- 6,000 ticks of the opening world, in which each of 29 loose cords had a worm that ended up in a knot.
- Taps with one and two fingers, a drag that ends over the panel, and windows from 320 to 1,366 px wide.
  At 320 px, "gave up" pushes a quarter of the Pause button off the screen, but it's still in reach.

### Bugs

**1. A worm's tail goes on through a turn that has just been banned.**

- Input: open the page and pause before its first tick, as `looking.open()` and a click on Pause do. A
  teal worm lies round the turn from east to south at column 4, row 10, with a whole segment still west
  of the junction. Ban that turn there alone, and then press ".".
- Right answer: the worm dissolves. README.md says that one does if it lies "round the turn that's
  banned, since its tail has to follow its head", and SPEC.md says "no worm takes a banned turn".
- What it did: the worm stayed, and "worms" stayed at 84. At the step, its tail crawled round the turn.
- A worm that's standing still does it too, so it isn't only the glide between ticks. In that first
  pause, ban north to east at column 13, row 5. The purple worm that's waiting there stays, with its last
  segment lying round the banned turn.
- A cut there takes a segment off the picture. In that first pause, cut between columns 3 and 4 in row
  10. The blue worm on that link dissolves, but the teal one stays, with its tail chopped off square.
- It's the other end of the worm from bug 1 above, where a worm dissolves that should stay. It harms
  only what the student sees, and I found no figure or verdict that it makes wrong.

**2. After a right click, the grid can stick to the pointer.** It's a small one.

- Input: press the right button on the junction in column 6, row 6, with no release reaching the page,
  and then move the mouse with no button down. I sent those events to headless Chromium, which fired
  `contextmenu` and had no menu to show. Browsers on Linux and macOS open the menu at the press and are
  known to keep the release from the page, but I had no real window to see that in.
- Right answer: the grid stays put, since no button is down.
- What it did: the grid followed the pointer. A click aimed at column 11, row 11 then chose column 6,
  row 6, which had come along under it.

### For the owner to decide

- **On Vast, stranded trips thin out the traffic, and the page doesn't say so.** With Across first, both
  seams cut and east to south banned everywhere, Crowding 40 gave 820 to 890 worms, where it gives over
  2,200 without that ban. So the live figures of two layouts can't be compared. README.md names this.
- **The last two puzzles open with their titles out of sight** in a window of 1366 by 768, since the
  panel stays scrolled to where their buttons were. "Leave" is hidden too, until it's scrolled back.
