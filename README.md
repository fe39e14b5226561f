# Zebra Suit Drill
This is a game for the terminal, about a zoo's escape rehearsal. A keeper in a zebra suit is hiding
in the zoo. You can't see her, but every place that she could have reached unseen is striped. You
draw loops for your patrols, post lookouts and close gates to shrink the stripes before they flow
back. Afterward, a replay shows her path and the moment that your sweep let her through.

It needs a terminal of at least 80 by 24, and looks best in 256 colors.

## A first drill
Build the game and start it. With `--seed`, she repeats her choices if you repeat yours. Without it,
she hides somewhere new each time.

    stet build
    tmp/main --seed 1

Then press these keys, without the spaces between them. The letters `h`, `j`, `k` and `l` move the
cursor one cell, and their capitals run it to the next corner, side path or gate.

| Press | What happens |
|-|-|
| Enter | The drill opens in Petting Corner. It's paused, and 99 cells are striped. |
| `KKKKg` `jHJHg` `LLLg` | You padlock the three gates around the pond. |
| `LJHHH` Enter `kKk` Enter `LKL` Enter | Patrol 1 gets three stops, up the left side to the top. |
| `++++++++++` | It will wait at the top for ten seconds. |
| `JJHJHl` Enter Enter | It gets a last stop by the pond, and the second Enter sends it off. |
| `2` `jjjLLL` Enter `HKHl` Enter `LllK` Enter | Patrol 2 gets three stops on the right side. |
| `HHK` Enter `JJLJLh` Enter Enter | It gets stops at the top and by the pond, and is sent off. |
| `p` | The look ahead says "Clean at 0:59", so this plan is sure to find her. |
| `p` Space | You go back to the drill, and the clock runs. |

About 18 seconds later, the replay opens and says:

    FOUND HER at 0:44, with 21 cells still striped.
    She slipped onto searched ground at 0:36, but you found her soon after.

Press Space to watch her path, or `q` to quit.

## How to play
You win when any of your staff sees her. She gets away if the clock runs out or you call the drill
off. You can give orders whether the clock is running or not.

- Everybody moves one cell a second.
- A patrol walks around its loop, and sees 3 cells in every direction. It can wait at a stop, which
  it then does on every lap, and it sees as usual while it waits.
- A lookout stays at a post, and sees 6 cells. They see only 1 until they've reached the post and
  spent 3 seconds climbing a ladder.
- Hedges and pens block the view. Ponds and gates don't.
- Each closed gate takes one of your padlocks. Staff have keys, and she doesn't.
- She hears the gates, and plans around the staff that she has spotted, waits and all. New orders
  that are given out of her sight can catch her out.

### The drill
| Key | What it does |
|-|-|
| Arrows or `h` `j` `k` `l` | Move the cursor. With Shift, it runs to the next corner, side path or gate. |
| `1` to `4`, or Tab | Choose a patrol or a lookout. While a loop is half drawn, you have to send it off or drop it before you can choose anybody else. |
| Enter | Post the lookout here, or add a stop to the patrol's loop. Enter again on any stop sends the patrol off. |
| `+` or `=`, `-` | Add or take off a second of waiting, up to 60, at the stop under the cursor. A stop with a wait is a `W`. |
| Backspace, Esc | Take back a stop, or drop the loop that you're drawing. |
| `u` | Undo the chosen person's latest order. There's no redo. |
| `g` | Close or open the gate here. Anywhere else, jump to the nearest gate. |
| Space, `.`, `f` | Run or pause, run one second, or switch between the usual speed and fast. |
| `p` | Pause, and look ahead. |
| `X`, `q` | Call off the drill and see the replay, or quit. |

### The look ahead
The look ahead shows up to two minutes of what will happen if you give no further order and she
stays hidden, and says whether the zoo comes clean. A half-drawn loop counts, as if it were sent
off now, and the page then says so and names its patrol.

| Key | What it does |
|-|-|
| Space, Left, Right, Home, End | Play and seek, as in the replay. |
| `n` | Go to the next leak, which is a second in which the stripes start to flow back. The cells that they have just reached have a `!`. |
| `p` or Esc, `q` | Go back to the drill as you left it, or quit. |

### The replay
The replay shows where she really was in each second. A slip is a time when she stepped unseen onto
ground that you had already cleared, and "the moment" is the slip that cost you the most.

| Key | What it does |
|-|-|
| Space | Play or pause. It stops by itself at the moment, if there is one. |
| Left, Right, Home, End | Seek. With Shift, Left and Right go ten seconds. |
| `m`, `n` | Go to the moment, or to the next slip. |
| `r`, `z`, `q` | Drill again, choose another zoo, or quit. |

### Fine points
**Quitting.** In a drill or its look ahead, `q` pauses and asks, and a second `q` quits. Any other
key only takes the question away, and leaves things paused. `q` quits at once in the list of zoos,
the replay and a terminal that's too small, and Ctrl-C always does.

**Undo.** The person picks up their earlier orders from the point that they had reached, and walks
back to it if they've left it. A lookout has only what was left of their earlier climb, so one who
had been on watch is on watch as soon as they're back. Giving a lookout the post that they already
have is an order only when going straight there and climbing puts them on watch sooner, as it can
after an undo. Otherwise it changes nothing.

**The moment** is the slip at which the fewest cells were striped, but a slip can't be the moment if
she's found 10 seconds or less after it. If that leaves none, there's no moment: `m` does nothing,
and playing runs to the end. If she got away, every slip counts. The rule goes by time alone, so a
step inside a trap that closes more slowly can still be the moment.

## What's proved
`stet prove` shows that these hold in every drill. The proofs are about the rules, and mostly stop
short of the keyboard and the screen.

- **The stripes.** Until she's found, she's on a striped cell. She's found exactly when her cell is
  watched, so clearing every stripe always finds her. At first, all unwatched open ground is
  striped. Each second, the stripes become exactly the open, unwatched cells that are within a step
  of the last stripes. If she isn't found, the drill runs until the clock is out or you call it off.
- **Sight.** Each second, a cell is watched exactly when it's in somebody's range, and no hedge or
  pen blocks the straight line to it.
- **The count.** The right half of a cell shows a stripe exactly when the cell is striped, and the
  count is the number of those cells.
- **Her moves.** She moves at most one cell a second, and is never in a wall or a closed gate. She
  knows of the staff only what she has spotted, at the distances in NOTES.md. While she can't spot
  somebody, she goes by her latest sighting, and what they're really doing makes no difference to
  her. Those whom she can spot never see her if she has a step that would avoid them all.
- **Gates.** Only gateways are closed, and never more than there are padlocks. A gate can always be
  opened, and can be closed whenever a padlock is spare. Its right half shows an X exactly when it's
  closed, unless a stripe or somebody's number covers that.
- **The staff.** Each second they move on to the next cell of their route, which is at most a step
  away and is never a wall. A lookout's route leads to their post, and a new order takes the walk
  there and 3 seconds more. The post that they already have is an order exactly when that's quicker
  than what's left of their route, and otherwise changes nothing.
- **Waits.** A patrol takes its stops in order. It keeps moving until it first reaches the next
  stop, and then stays for exactly that stop's wait. Changing a wait changes just one stop, keeps
  within 0 to 60, and is refused exactly when there's no stop under the cursor.
- **Choosing somebody** never drops a stop, or hands a half-drawn loop to somebody else. It's
  refused exactly when a loop is half drawn and you choose anybody but its patrol.
- **Undo.** The chosen person walks back to where they were when their latest order was given. From
  there, their route is exactly what it was then, waits and climb included. An undo is refused, and
  changes nothing, exactly when they've had no order or it's already undone. An undo leaves
  everybody else alone, and the time, the gates, the cursor and any half-drawn loop. If you undo an
  order at once, and then leave the staff and gates alone, the drill, her path and the replay go as
  if you had never given it. You can't then undo the order before it.
- **The look ahead.** If you send off any half-drawn loop and then leave the staff and gates alone,
  each second of the drill has the same staff, gates, watched ground and stripes as the look ahead,
  until she's found. It knows whose loop it counted, and with none it counts no order that you
  haven't given. Where it ends, its leaks, its newly striped cells and its second with the fewest
  stripes are exactly as NOTES.md defines them. Opening and closing it pauses the clock, clears any
  refusal, and leaves the drill and your orders as they were.
- **Nothing gives her away.** Until she's found, where she is makes no difference to the characters
  and colors of the drill's page, to the look ahead, or to what an order does or whether it's
  refused.
- **The replay.** It's available only when the drill is over, and has her true place and the true
  scene for each second. Its slips are exactly those that NOTES.md defines. "The moment" is a slip
  that she really made: the one with the fewest stripes, leaving out any that comes 10 seconds or
  less before she's found. There's no moment only if that leaves none. The replay says that she
  never got through exactly when she was never unseen on ground that you had watched or gated
  earlier.

## What's only tested
`stet test --scripts` checks these on examples and on random play.

- **Keys.** Tests show that each key does its job, such as that Enter posts the lookout at the
  cursor, `g` uses the gate there, and `+` changes the stop there and not another. They also cover
  the question before quitting, which keys clear a refusal, playing and seeking, the pace of the
  clock, putting the terminal back, and the first drill above.
- **Drawing.** Tests show that the right map and count reach the screen, that the look ahead says
  whose loop it counted, and that no text runs off the page. They cover the rest of what's drawn
  too, such as the walls, staff, routes, waits, leaks, slips and charts, her trail and the wording
  of the verdicts.
- **Her planning** is only tested beyond the next second, as is her use of a patrol's waits.
- **The staff** take the shortest way, and a lookout spends the 3 seconds of the climb at the post.
- **An order that's undone in the same second** makes no difference even if you give other orders or
  use a gate, in between or afterward.
- **Each zoo** is connected, and can be swept clean in time. The rule for sight would allow a line
  between two hedges that only touch at a corner, and a test of every pair of cells shows that no
  zoo has such a view.
- **Panics** aren't ruled out by the proofs. A test looks for one with random keys on every screen.
  It's checked at run time that an order names a gateway, or somebody of the right role and a place
  that they can reach, that only an order that's there is undone, and that she has somewhere to step
  when a gate closes on her.

## The code
All of it is in src/, and NOTES.md lists the rules that it has to keep.

- `drill` holds the rules together, from `zoo`, `grid`, `paths`, `sight`, `staff`, `stripes`,
  `scene` and `keeper`, and `drill_proofs` has the proofs about whole drills. `film` finds the
  slips, and `levels` has the maps.
- `app`, `search`, `orders`, `look_ahead` and `replay` are the state of the interface. The last two
  each have a `playback`, and every key of the drill goes through `Search.handle_key`.
- `view` chooses among the screens. Each has a view that reads its keys and draws it, with `board`,
  `page` and `timeline`.
- A module's tests are in the .tests file of the same name, and those of the `u` key are in
  undo.tests. They share helpers.tests, and player.tests, which presses keys and reads the screen.
