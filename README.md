# Zebra Suit Drill
A keeper in a zebra suit is hiding in the zoo. You can't see her, but every place that she could
have reached unseen is striped. Draw loops for your patrols, post lookouts and close gates to shrink
the stripes before they flow back. Afterward, a replay shows her path and the moment that your sweep
let her through.

    stet build
    tmp/main
    tmp/main --seed 7    # she repeats her choices, if you repeat yours

It needs a terminal of at least 80 by 24, and looks best in 256 colors.

## Playing
Choose a zoo with Enter. The drill starts paused, and you can give orders whether it's running or
not. You win when any of your staff sees her.

| Key | In the drill |
|-|-|
| Arrows or `h` `j` `k` `l` | Move the cursor. With Shift, it runs to the next corner, side path or gate. |
| `1` to `4`, or Tab | Choose a patrol or a lookout. While a loop is half drawn, you have to send it off or drop it before you can choose anybody else. |
| Enter | Post the lookout here, or add a stop to the patrol's loop. Enter again on any stop sends the patrol off. |
| `+` or `=`, `-` | Add or take off a second of waiting, up to 60, at the stop under the cursor. A stop with a wait is a `W`. |
| Backspace, Esc | Take back a stop, or drop the loop that you're drawing. |
| `u` | Undo the chosen person's latest order. They pick up their earlier orders from the point that they had reached, and walk back to it if they've left it. There's no redo. |
| `g` | Close or open the gate here. Anywhere else, jump to the nearest gate. |
| Space, `.`, `f` | Run or pause, run one second, or switch to fast. |
| `p` | Pause, and look ahead. |
| `X`, `q` | Call off the drill and see the replay, or quit. |

In a drill or its look ahead, `q` pauses and asks, and a second `q` quits. Any other key only takes
the question away, and leaves things paused. `q` quits at once in the list of zoos, the replay and a
terminal that's too small, and Ctrl-C always does.

The look ahead shows up to two minutes of what will happen if you give no further order and she
stays hidden, and says whether the zoo comes clean. A half-drawn loop counts, as if it were sent
off now, and the page then says so and names its patrol.

| Key | In the look ahead |
|-|-|
| Space, Left, Right, Home, End | Play and seek, as in the replay. |
| `n` | Go to the next leak: a second in which the stripes start to flow back. The cells that they have just reached have a `!`. |
| `p` or Esc, `q` | Go back to the drill as you left it, or quit. |

| Key | In the replay |
|-|-|
| Space | Play or pause. It stops by itself at the moment that she got through, if there is one. |
| Left, Right, Home, End | Seek. With Shift, Left and Right go ten seconds. |
| `m`, `n` | Go to that moment, or to the next time that she slipped through. |
| `r`, `z` | Drill again, or choose another zoo. |

"The moment" is the slip at which the fewest cells were striped, but a slip can't be the moment if
she's found 10 seconds or less after it. If that leaves none, there's no moment: `m` does nothing,
and playing runs to the end. If she got away, every slip counts. The rule goes by time alone, so a
step inside a trap that closes more slowly can still be the moment.

- Everybody moves one cell a second. A patrol sees 3 cells in every direction. A lookout sees 6, but
  only 1 until they've reached their post and spent 3 seconds climbing a ladder.
- A lookout whose order is undone has only what was left of their earlier climb, which may be none.
- Giving a lookout the post that they already have is an order only when going straight there and
  climbing puts them on watch sooner, as it can after an undo. Otherwise it changes nothing.
- A patrol waits at a stop on every lap, and sees as usual while it does.
- Hedges and pens block the view. Ponds and gates don't.
- Each closed gate takes one of your padlocks. Staff have keys, and she doesn't.
- She hears the gates, and plans around the staff that she has spotted, waits and all. New orders
  that are given out of her sight can catch her out.

## What's proved
- **The stripes.** Until she's found, she's on a striped cell. She's found exactly when her cell is
  watched, so clearing every stripe always finds her. At first, all unwatched open ground is
  striped. Each second, the stripes become exactly the open, unwatched cells that are within a step
  of the last stripes. If she isn't found, the drill runs until the clock is out or you call it off.
- **Sight.** Each second, a cell is watched exactly when it's in somebody's range, and no hedge or
  pen blocks the straight line to it. That rule would allow a line between two hedges that only
  touch at a corner. A test of every pair of cells shows that no zoo has such a view.
- **The count.** The right half of a cell shows a stripe exactly when the cell is striped, and the
  count is the number of those cells.
- **Her moves.** She moves at most one cell a second, and is never in a wall or a closed gate. She
  knows of the staff only what she has spotted, at the distances in NOTES.md. While she can't spot
  somebody, she goes by her latest sighting, and what they're really doing makes no difference to
  her. Those whom she can spot never see her if she has a step that would avoid them all. How well
  she plans beyond that one second, waits included, is only tested.
- **Gates.** Only gateways are closed, and never more than there are padlocks. A gate can always be
  opened, and can be closed whenever a padlock is spare. Its right half shows an X exactly when it's
  closed, unless a stripe or somebody's number covers that.
- **The staff.** Each second they move on to the next cell of their route, which is at most a step
  away and is never a wall. A lookout's route leads to their post, and a new order takes the walk
  there and 3 seconds more. The post that they already have is an order exactly when that's quicker
  than what's left of their route, and otherwise changes nothing. That they take the shortest way,
  and spend those 3 seconds at the post, is only tested.
- **Waits.** A patrol takes its stops in order. It keeps moving until it first reaches the next
  stop, and then stays for exactly that stop's wait. Changing a wait changes just one stop, keeps
  within 0 to 60, and is refused exactly when there's no stop under the cursor. That it's this stop
  that changes is only tested.
- **Choosing somebody** never drops a stop, or hands a half-drawn loop to somebody else. It's
  refused exactly when a loop is half drawn and you choose anybody but its patrol.
- **Undo.** The chosen person walks back to where they were when their latest order was given. From
  there, their route is exactly what it was then, waits and climb included. An undo is refused, and
  changes nothing, exactly when they've had no order or it's already undone. An undo leaves
  everybody else alone, and the time, the gates, the cursor and any half-drawn loop. If you undo an
  order at once, the drill, her path and the replay go as if you had never given it, though you
  can't then undo the order before it. That this still holds if you give other orders or use a gate,
  in between or afterward, is only tested.
- **The look ahead.** If you send off any half-drawn loop and then leave the staff and gates alone,
  each second of the drill has the same staff, gates, watched ground and stripes as the look ahead,
  until she's found. It knows whose loop it counted, and with none it counts no order that you
  haven't given. That the page says so is only tested. Where it ends, its leaks, its newly striped
  cells and its second with the fewest stripes are exactly as NOTES.md defines them. Opening and
  closing it pauses the clock, clears any refusal, and leaves the drill and your orders as they
  were.
- **Nothing gives her away.** Until she's found, where she is makes no difference to the characters
  and colors of the drill's page, to the look ahead, or to what Enter, `g` and `u` do or refuse.
- **The replay.** It's available only when the drill is over, and has her true place and the true
  scene for each second. Its slips are exactly those that NOTES.md defines. "The moment" is a slip
  that she really made: the one with the fewest stripes, leaving out any that comes 10 seconds or
  less before she's found. There's no moment only if that leaves none. The replay says that she
  never got through exactly when she was never unseen on ground that you had watched or gated
  earlier.

These proofs are about the rules, and mostly stop short of the keyboard and the screen. These parts
are only tested:
- **Keys:** that each does its job, such as that Enter posts the lookout at the cursor and `g` uses
  the gate there. So are the question before quitting, which keys clear a refusal, the pace of the
  clock and putting the terminal back.
- **Drawing:** that the right map and count reach the screen, and that no text runs off the page. So
  is all that isn't named above, such as the walls, staff, routes, waits, leaks, slips and charts,
  her trail and the wording of the verdicts.
- **The zoos:** that each is connected, and can be swept clean in time.

The proofs don't rule out a panic. A test looks for one with random keys on every screen. It's
checked at run time that an order names a gateway, or somebody of the right role and a place that
they can reach, that only an order that's there is undone, and that she has somewhere to step when a
gate closes on her.

## The code
In src/, `drill` holds the rules together, from `zoo`, `sight`, `staff`, `stripes`, `scene` and
`keeper`, and `film` finds the slips. `levels` has the maps. `app`, `search`, `orders`,
`look_ahead` and `replay` are the state of the interface, which `board`, `page`, `timeline` and the
views draw.
