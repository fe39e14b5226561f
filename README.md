# Zebra Suit Drill
A keeper in a zebra suit is hiding in the zoo. You can't see her, but every place that she could
have reached unseen is striped. Draw loops for your patrols, post lookouts and close gates to shrink
the stripes before they flow back. Afterward, a replay shows her path and the moment that your sweep
let her through.

    stet build
    tmp/main
    tmp/main --seed 7    # she repeats her choices, if you repeat yours

It needs a terminal of at least 80 by 24, and looks best in 256 colors.

## Playing
Choose a zoo with Enter. The drill starts paused, and you can give orders whether it's running or
not. You win when any of your staff sees her.

| Key | In the drill |
|-|-|
| Arrows or `h` `j` `k` `l` | Move the cursor. With Shift, it runs to the next corner, side path or gate. |
| `1` to `4`, or Tab | Choose a patrol or a lookout. |
| Enter | Post the lookout here, or add a stop to the patrol's loop. Enter again on any stop sends the patrol off. |
| Backspace, Esc | Take back a stop, or drop the loop that you're drawing. |
| `g` | Close or open the gate here. Anywhere else, jump to the nearest gate. |
| Space, `.`, `f` | Run or pause, run one second, or switch to fast. |
| `X`, `q` | Call off the drill and see the replay, or quit. |

| Key | In the replay |
|-|-|
| Space | Play or pause. It stops by itself at the moment that she got through. |
| Left, Right, Home, End | Seek. With Shift, Left and Right go ten seconds. |
| `m`, `n` | Go to that moment, or to the next time that she slipped through. |
| `r`, `z` | Drill again, or choose another zoo. |

- Everybody moves one cell a second. A patrol sees 3 cells in every direction. A lookout sees 6, but
  only 1 until they've reached their post and spent 3 seconds climbing a ladder.
- Hedges and pens block the view. Ponds and gates don't.
- Each closed gate takes one of your padlocks. Staff have keys, and she doesn't.
- She hears the gates, and plans around the staff that she has spotted. New orders that are given
  out of her sight can catch her out.

## What's proved
- Until she's found, she's on a striped cell. She's found exactly when her cell is watched, so
  clearing every stripe always finds her.
- At first, all unwatched open ground is striped. Each second, the stripes become exactly the open,
  unwatched cells that are within a step of the last stripes. Lines of sight are only tested.
- She moves at most one cell a second, and is never in a wall or a closed gate.
- Staff whom she can't spot in a given second make no difference to her move, or to what she
  remembers. How far she can spot them is only tested.
- The map that's handed to the screen has a stripe in exactly the striped cells, and the count is
  the number of those. Putting the two on the screen is only tested.
- The drill's film has her true place in each second, and is released only when the drill is over.
  At each slip that's found in it, she's unseen on ground that you had watched or gated earlier.
  That no slip is missed, and which is the worst, are only tested.

Also only tested: how well she dodges, how the staff follow orders, the keys, that the screen doesn't
give her away, and that each zoo can be swept clean in time. The proofs don't rule out a panic.

## The code
In src/, `drill` holds the rules together, from `zoo`, `sight`, `staff`, `stripes`, `scene` and
`keeper`, and `film` finds the slips. `levels` has the maps. `app`, `search`, `orders` and `replay`
are the state of the interface, which `board`, `page`, `timeline` and the views draw.
