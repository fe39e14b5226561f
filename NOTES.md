# Notes

## Open questions
None.

## Rules that must always hold
1. The stripes are exactly the places that she could have reached unseen, and while she's hidden,
   she's on one of them.
2. The count on the screen is exactly the number of striped cells on the screen.
3. She moves one cell at a time, and never through a wall or a closed gate.
4. A patrol that she hasn't seen makes no difference to her route. The staff whom she can spot
   never see her while she has a step that would avoid them all.
5. Nothing on the screen gives her away until the drill is over, not even in the look ahead.
6. Only gateways are closed, and never more of them than there are padlocks.
7. The staff move one cell a second along their routes, except while they wait or climb, and are
   never in a wall.
8. Choosing somebody never drops a stop.
9. If you give an order and undo it in the same second, the drill and its replay go as if you had
   never given it, her path included.
10. Undoing one person's order changes nobody else's orders.
11. If you send off any half-drawn loop and give no other order, the drill matches the look ahead,
    second for second and cell for cell, until she's found. The look ahead says "if you give no more
    orders" only when there's no such loop to send.
12. Looking ahead changes nothing in the drill or its replay.
13. The replay shows the path that she really took. The moment is always a slip that she really
    made, and the replay says that she never got through only if she didn't.
14. Everything on a page fits in 80 columns and 24 rows.

## Other rules

### Sight and gates
- Ranges are circles, which reach half a cell beyond the distance given. A line of sight that runs
  exactly between two cells is blocked only if both block it.
- A gate swings at the next second, and not when its key is pressed. If she's in the gateway then,
  she steps out on either side, and so do the stripes.

### The keeper
- She starts on a striped cell, more often far from the entrance, and picks a new hiding place every
  45 seconds. She plans 40 seconds ahead, and takes the gates to stay as they are.
- She spots staff up to 12 cells away along a clear line. Over hedges, she spots a patrol within 5
  cells and a lookout within 8.
- One sighting, even over a hedge, teaches her that person's whole orders at the time. She doesn't
  learn of new or restored orders until she sees that person again.
- She doesn't forget somebody who isn't where she expects. She goes on planning around their old
  orders, unless that would let somebody in her sight see her in the next second.

### The staff
- Staff start at the entrance, with orders to stay there, and take the shortest way wherever they
  go.
- A lookout starts up the ladder. A new post brings them down at once, even while the clock is
  paused.
- A patrol that reaches a stop at second T with a wait of N is there through T+N. Passing over the
  cell on the way to another stop causes no wait. A patrol that's sent off while on its first stop
  has reached it in that second.
- A wait goes with its stop if that's taken back, and a new order ends a wait that's under way.
- The staff list says "waiting" for N seconds from T, so not at T+N, when the patrol is about to
  move on. A patrol with one stop stays there, and is "standing" once its wait is over.

### Undo
- Each person has one order to undo, their latest, however old. Once it's undone they have none
  until their next, even if it was given and undone in one second.
- Sending a patrol off is always an order, even on the same loop.
- The walk back is part of their route, so a restored loop is late by the time away and the walk
  back.
- A half-drawn loop takes the place of its patrol's route on the map and in the look ahead, even
  after an undo, until it's dropped.

### The look ahead
- It counts gates that are about to swing. A half-drawn loop counts with no stop at the cursor, and
  both the verdict and the sentence after the count of leaks name its patrol.
- It ends at the earliest of 120 seconds from now, the end of the clock and the first second with no
  stripes. Unless it ends clean, its verdict gives the fewest stripes and their earliest second,
  counting the present.
- A leak is a second after the present in which some cell is striped that wasn't the second before.
  An unbroken run counts once, at its start, and one that's already under way counts from the next
  second. The newly striped cells are marked in each second of the run.
- A gate is drawn as it stands in the second that's showing, as in the replay, so one that's about
  to close is drawn open at the present.
- It plays at the replay's speed, and doesn't stop at a leak. Leaving it leaves the drill paused.

### The replay
- A crossing is a step, unseen, onto ground that was watched or gated later than her last crossing.
  It's a slip unless it comes within 10 seconds of the last crossing, so a run of them counts once,
  and is judged by its start. Of two equally bad slips, the later is the moment.
- She looks around just before she moves, so the replay says "spotted by her" from the second after
  somebody comes into her view.

### The clock, the keys and the terminal
- A second of the drill takes 0.4 seconds, or 0.1 at the fast speed.
- Each drill after the first uses the next seed. Nothing is saved.
- A refusal takes the place of the hint until the next key that has a job in the drill, `p` and `q`
  included, unless that key is refused too. The running clock doesn't clear it, and nor does a
  number that's nobody's.
- The question that `q` asks takes the place of the hint, or of the look ahead's two lines. Ctrl-Z
  and Ctrl-L count as other keys, and only take it away. A paste, a click or a resize leaves it, as
  does a key while the terminal is too small to show it.
- Ctrl-H counts as Backspace.
- In a terminal that's smaller than 80 by 24, the map is hidden and the clock waits.
