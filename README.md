# Zebra Suit Drill
A keeper in a zebra suit is hiding in the zoo. You can't see her, but every place that she could
have reached unseen is striped. Draw loops for your patrols, post lookouts and close gates to shrink
the stripes before they flow back. Afterward, a replay shows her path and the moment that your sweep
let her through.

    stet build
    tmp/main
    tmp/main --seed 7    # she repeats her choices, if you repeat yours

It needs a terminal of at least 80 by 24, and looks best in 256 colors.

## Playing
Choose a zoo with Enter. The drill starts paused, and you can give orders whether it's running or
not. You win when any of your staff sees her.

| Key | In the drill |
|-|-|
| Arrows or `h` `j` `k` `l` | Move the cursor. With Shift, it runs to the next corner, side path or gate. |
| `1` to `4`, or Tab | Choose a patrol or a lookout. |
| Enter | Post the lookout here, or add a stop to the patrol's loop. Enter again on any stop sends the patrol off. |
| `+` or `=`, `-` | Add or take off a second of waiting, up to 60, at the stop under the cursor. A stop with a wait is a `W`. |
| Backspace, Esc | Take back a stop, or drop the loop that you're drawing. |
| `u` | Undo the chosen person's latest order. They pick up their earlier orders from the point that they had reached, and walk back to it if they've left it. There's no redo. |
| `g` | Close or open the gate here. Anywhere else, jump to the nearest gate. |
| Space, `.`, `f` | Run or pause, run one second, or switch to fast. |
| `p` | Pause, and look ahead. |
| `X`, `q` | Call off the drill and see the replay, or quit. |

The look ahead shows up to two minutes of what will happen if you give no further order and she
stays hidden, and says whether the zoo comes clean. A half-drawn loop counts, as if it were sent
off.

| Key | In the look ahead |
|-|-|
| Space, Left, Right, Home, End | Play and seek, as in the replay. |
| `n` | Go to the next leak: a second in which the stripes start to flow back. The cells that they have just reached have a `!`. |
| `p` or Esc, `q` | Go back to the drill as you left it, or quit. |

| Key | In the replay |
|-|-|
| Space | Play or pause. It stops by itself at the moment that she got through. |
| Left, Right, Home, End | Seek. With Shift, Left and Right go ten seconds. |
| `m`, `n` | Go to that moment, or to the next time that she slipped through. |
| `r`, `z` | Drill again, or choose another zoo. |

- Everybody moves one cell a second. A patrol sees 3 cells in every direction. A lookout sees 6, but
  only 1 until they've reached their post and spent 3 seconds climbing a ladder.
- A lookout whose order is undone has only what was left of their earlier climb, which may be none.
- A patrol waits at a stop on every lap, and sees as usual while it does.
- Hedges and pens block the view. Ponds and gates don't.
- Each closed gate takes one of your padlocks. Staff have keys, and she doesn't.
- She hears the gates, and plans around the staff that she has spotted, waits and all. New orders
  that are given out of her sight can catch her out.

## What's proved
- **The stripes.** Until she's found, she's on a striped cell. She's found exactly when her cell is
  watched, so clearing every stripe always finds her. At first, all unwatched open ground is
  striped. Each second, the stripes become exactly the open, unwatched cells that are within a step
  of the last stripes. If she isn't found, the drill runs until the clock is out or you call it off.
- **Sight.** A cell is watched in a second exactly when it's in somebody's range, and the line to
  it finds a cell that's no hedge or pen in each column that it crosses (or each row, if it's
  steep). Such a line could pass between two hedges that only touch at a corner. That no zoo lets
  anybody see through such a gap is tested, for every pair of cells.
- **The count.** The map that's handed to the screen has a stripe in the right half of exactly the
  striped cells, and the count is the number of those. The left halves, and putting the map and the
  count on the screen, are only tested.
- **Her moves.** She moves at most one cell a second, and is never in a wall or a closed gate. Staff
  whom she can't spot in a given second, at the distances in NOTES.md, make no difference to her
  move or to what she remembers. She has notes on exactly those whom she has spotted, from her
  latest sighting of each. Those whom she can spot never see her if she has an open step that none
  of them would see. How well she plans beyond that one second is only tested.
- **Gates.** Only gateways are closed, and never more than there are padlocks. A gate can always be
  opened, and can be closed whenever a padlock is spare. On the map that's handed to the screen, a
  gateway's right half is an X exactly when it's closed, unless a stripe or somebody's number is
  there.
- **The staff.** Each second they move on to the next cell of their route, which is at most a step
  away and is never a wall. A route ends at its post or first stop, and a lap passes every stop.
  Repeating a lookout's order changes nothing. That the way is the shortest, and how long a climb
  takes, are only tested.
- **Waits.** The route that a patrol is sent on takes its stops in order. It keeps moving until it
  first reaches the next stop, and then stays for exactly that stop's wait. Changing a wait changes
  only the stop under the cursor, keeps within 0 to 60, and is refused exactly when there's no stop
  there. That she plans around waits, and how they're shown, are only tested.
- **Undo.** The chosen person goes back, without a pause, to where they were when their latest order
  was given, and from there their route is exactly what it was then, waits and climb included. It's
  refused, and leaves the drill as it was, exactly when they've had no order or it's already undone.
  A lookout's repeated post doesn't count. It changes nobody else's orders or what they can undo,
  nor the time, the gates, the cursor or a half-drawn loop. An order that's undone at once changes
  only what can be undone, and that makes no difference to any second that follows, to her path or
  to the film. That this still holds with other orders in between or afterward, and that the way
  back is the shortest, are only tested.
- **The look ahead.** If you send off any half-drawn loop and give no other order, each second of
  the drill has the same staff, gates, watched ground and stripes as the look ahead, until she's
  found. It ends at the first second that's 120 from now, is the end of the clock or has no stripes.
  Its leaks, its newly striped cells and its earliest second with the fewest stripes are exactly
  those that NOTES.md defines. It's the same wherever she is. Opening and closing it pauses the
  clock, and leaves the drill and your orders as they were. Its keys, the verdict's wording, and
  drawing the routes, the leaks and the chart are only tested.
- **Nothing gives her away.** Two drills that differ only in where she is and what she knows start
  alike, and stay alike until she's found in one. Enter, `g` and `u` have the same effect and the
  same refusal in both, and their pages are drawn with the same characters and colors. The code that
  reads the keys, runs the clock and hands the page to the terminal is only tested.
- **The replay.** It has the drill's own film, which is released only when the drill is over, and
  has her true place and the true scene for each second. Its slips are exactly those that NOTES.md
  defines, and "the moment" is the one with the fewest stripes. Its line of commentary says that she
  never got through exactly when she was never unseen on ground that you had watched or gated
  earlier. Drawing her, her trail and the slips, and the rest of its wording, are only tested.

Also only tested: where the staff and their routes are drawn, the chart and its marks, that no text
runs off the page, that each zoo is connected and can be swept clean in time, and that the terminal
is put back.

The proofs cover calls that return, and don't rule out a panic. A test looks for one with random
keys on every screen. It's checked at run time that an order names a gateway, or somebody of the
right role and a place that they can reach, that only an order that's there is undone, and that she
has somewhere to step when a gate closes on her.

## The code
In src/, `drill` holds the rules together, from `zoo`, `sight`, `staff`, `stripes`, `scene` and
`keeper`, and `film` finds the slips. `levels` has the maps. `app`, `search`, `orders`,
`look_ahead` and `replay` are the state of the interface, which `board`, `page`, `timeline` and the
views draw.
