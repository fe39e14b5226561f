# Notes

## Open questions
- **How much does she learn from seeing a patrol?** SPEC.md says that she chooses her route from
  patrols she has seen. Here one sighting teaches her that person's orders at the time, including
  the whole loop, and even an order that they haven't yet taken a step of. A glimpse over a hedge
  counts. She doesn't learn of new orders until she sees that person again. The alternative is that
  she knows only the steps that she has watched, which would make her easier to catch.
- **Should she forget somebody who plainly isn't where she expects?** Here she goes on planning
  around their old orders, unless that would let somebody in her sight see her in the next second.
  Forgetting them would make her harder to trick.
- **How does a drill end?** SPEC.md doesn't say. Here it ends when somebody sees her, when the
  clock runs out or when you call it off.
- **Which moment "let her through"?** She may cross your sweep often, or never. The replay marks
  each slip, as defined below, and picks out the one at which the fewest cells were striped. A run
  of crossings is judged by its start, so a costlier one later in the run isn't marked. The
  alternative is to judge every crossing.

## Rules that must always hold
1. While she's hidden, the keeper is inside the striped area.
2. The stripes are exactly the places that she could have reached unseen.
3. The count on the screen is exactly the number of striped cells on the screen.
4. She moves one cell at a time, and never through a wall or a closed gate.
5. A patrol that she hasn't seen makes no difference to her route. The staff whom she can spot
   never see her while she has a step that would avoid them all.
6. Nothing on the screen gives her away until the drill is over.
7. The replay shows the path that she really took, and a moment at which she really got through.
   It says that she never got through only if she didn't.
8. Only gateways are closed, and never more of them than there are padlocks.
9. The staff move one cell a second along their routes, and are never in a wall.
10. Everything on a page fits in 80 columns and 24 rows.

## Other rules
- A gate swings at the next second, and not when its key is pressed. If she's in the gateway then,
  she steps out on either side, and so do the stripes.
- Ranges are circles, which reach half a cell beyond the distance given. A line of sight that runs
  exactly between two cells is blocked only if both block it.
- She spots staff up to 12 cells away along a clear line. Over hedges, she spots a patrol within 5
  cells and a lookout within 8.
- She looks around just before she moves, so the replay says "spotted by her" from the second after
  somebody comes into her view.
- She starts on a striped cell, more often far from the entrance, and picks a new hiding place every
  45 seconds. She plans 40 seconds ahead, and takes the gates to stay as they are.
- Staff start at the entrance, and take the shortest way between stops. A patrol with one stop
  stands there. Choosing somebody else drops a loop that's half drawn.
- A lookout starts up the ladder, at the entrance. A new post brings them down at once, even while
  the clock is paused. Giving them the post that they already have changes nothing.
- A crossing is a step, unseen, onto ground that was watched or gated later than her last crossing.
  It's a slip unless it comes within 10 seconds of the last crossing, so a run of them counts once,
  at its start. Of two equally bad slips, the later is shown.
- Ctrl-H counts as Backspace.
- A second of the drill takes 0.4 seconds, or 0.1 at the fast speed.
- In a terminal that's smaller than 80 by 24, the map is hidden and the clock waits.
- Each drill after the first uses the next seed. Nothing is saved.
