# Reviews

## 2027-01-06, at bddc454
**No bug found.** All of this was tried in the built program, on a terminal.

- 90 random drills across the three zoos, with loops, waits, posts, gates, undos and look aheads,
  against a separate model of README.md's and NOTES.md's rules. The stripes, the count, the staff,
  the gates, the leaks and the verdicts agreed. So did each second of each replay: her path, whom
  she had spotted, the slips and "the moment". How well she plans wasn't judged.
- The last second of each zoo's clock, a replay of 0:00, the smallest and largest seeds, and
  undoing twice, late and in a new drill.
- The running clock with a key held down, in a terminal that's too small, and with the process
  stopped and continued. The count with NO_COLOR, LANG=C, and TERM set to linux, vt100 and dumb.
- The largest orders: three loops through all 195 open cells of Savanna Walk, with a wait of 60 at
  each. The look ahead opens in 0.1 s, and the whole ten minutes run in 3 s and 475 MB.

### For the owner to decide
Each follows NOTES.md, but could cost a player a sweep. All are in Petting Corner with `--seed 1`.
"The plan" is the gates and two loops of the undo ticket's case 2, which is "Clean at 0:59".

1. **A late undo restores a loop, but not its timing** (the first open question). Give the plan. At
   0:10 send P1 to (14,11), and press `u` at 0:15, which is two real seconds later. The look ahead
   says "Not clean by 2:15. Fewest stripes: 8 at 1:04", and nothing else says that P1 is now late.
   An undo by 0:13 still comes clean.
2. **A lookout who's walking back can't be told to stay at their post.** Post L3 at (14,10), and
   then at (14,2). At 0:05, when L3 is on (14,10), press `u`, and Enter on (14,10). Enter does
   nothing, and gives no reason. L3 walks to the entrance and back, and is on watch at 0:18.
   Climbing on the spot would have made that 0:08.
3. **Extra presses of Enter can hide an undo, or defeat it.** Give the plan, choose P1, and press
   Enter on (14,11) three times, and then `u`. The loop is restored, but the third Enter began a
   new one, so the look ahead says "Not clean by 2:00. Fewest stripes: 43 at 0:55" until you press
   Esc. With four presses there were two orders, so the timed loop is gone for good, though the
   clock never moved.
4. **A lookout who walks back doesn't climb again** (the second open question). Post L3 at (14,10),
   and at 0:08 at (4,14). Press `u` at 0:18. L3 is on watch on arriving at 0:28, where a new post
   at (14,10) would take 3 seconds more. This one is in the player's favor.

## 2027-01-06, a second review, at 710ad2e
**No bug found.** This looked where the first didn't, again in the built program, on a terminal.

- How well she plans: 180 random drills of up to 2:30 across the three zoos, with loops, waits,
  posts and gates, against a separate model of what she knows. Each of her 25,837 steps kept her
  unseen for as much of the next 40 seconds as any could, by what she knew. In 2,382 of them,
  another step was worse. Her choice of hiding place wasn't judged.
- In those replays: the red of ground that has just leaked back, the chart's bars and the number of
  its `!` marks.
- The cursor's runs with Shift and its jump with `g`, from every open cell and 30 walls of each zoo.
- 30 runs of 150 random keys, sent in one burst, and again one at a time between resizes from 1 by
  1 to 300 by 90. The last screens matched. Also pasted text, invalid UTF-8 and mouse clicks.
- Putting the terminal back after `q`, Ctrl-C and four signals. A closed terminal, Ctrl-Z and `fg`,
  pipes, bad arguments, and the next seed after `r` and `z`.

### For the owner to decide
Each follows README.md and NOTES.md, but could mislead a player or lose their work. The zoo, the
seed and "the plan" are as above.

5. **"The moment" can be a step inside a trap that she never leaves.** Give the plan without P1's
   wait, with `--seed 6`, and run it. She evades the patrols for over four minutes, with 11 slips.
   But "the moment" is a twelfth, at 4:33, when she's between the two patrols, no stripe leaks any
   more, and the clean sweep is 7 seconds away. The plan itself finds her at 0:44, and says "Your
   sweep let her through at 0:36", though she's then between the patrols and gets past neither.
6. **The look ahead doesn't say that it's counting a loop that hasn't been sent.** Give the plan,
   but leave out P2's last Enter. It shows P2 "on a loop", "Clean at 0:59" and "All this is if you
   give no more orders". Go back and give none: P2 stays at the entrance, 53 cells are striped at
   0:59, and she gets away.
7. **One stray key loses work that `u` can't bring back.** In case 6, Esc twice from the look ahead
   drops P2's five stops, and so does Tab in the drill. `q`, which is beside Tab, `1` and `2`, quits
   in the middle of a drill with no question and no replay.
8. **A drill can't be tried again with one change.** `r` drops every loop, wait and gate, and moves
   on to the next seed. The seed is never shown, so without `--seed` there's no way to have her
   repeat her choices.
