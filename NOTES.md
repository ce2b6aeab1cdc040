# Notes

## Rules that must always hold
1. I slide in a straight line until something stops me, and never through a wall or over grit.
2. Each stop on bare ice costs me exactly one scoop while I have any, and leaves one patch just
   there. Nothing else costs a scoop or leaves grit.
3. I can't get up an icy slope without a long enough slide.
4. A neighbor comes out only after my visit, and walks only on unbroken grit and shelter.
5. I win exactly when I've visited every neighbor and each of them can reach the bakery.
6. Every town that I'm given can be won, by the solution that's recorded with it.
7. Undo puts everything back as it was, after a restart just as after a move: me, the ice, the grit,
   my sack and my visits.
8. After I make the undos that a tip advises, the town can be won. Unless a search was too large, it
   couldn't be won with fewer.
9. A town that I come back to is just as I left it, and undo goes on there as if I'd never left,
   unless I've cleared it.
10. A best is the length of a real win in that town. Nothing that I do in the game, not even
    clearing the town, makes a best worse, or takes away its star or its row in the list.
11. Whatever the saved data holds, I'm shown only positions that legal moves reach from the town's
    start.
12. What I did a second ago survives a killed game, a kill during a save damages nothing, and saved
    progress that can't be read is put aside, never destroyed.
13. With two games open, neither loses the other's bests, stars, or attempts in other towns. If both
    play one town, the attempt that changed last is kept, and asking for a tip never loses a move
    that I made in either.
14. No town is cleared unless I've pressed `x` twice running on its row, and clearing it changes no
    other town.
15. When I quit, I'm told if any progress couldn't be saved or read, whatever the window was
    showing.
16. Ctrl-Z never costs progress, in that game or another.

## Other rules that a player would notice
Sliding:
- I start in the bakery, which counts as shelter, and needn't go back there to win.
- The edge of town stops me as a wall does. A step that can't move me isn't a move, and costs
  nothing.
- When my run-up is spent I stop where I am, and don't slide back. Going down or across a slope
  counts as run-up, and a gritted slope needs none to step onto.
- The sack holds just the scoops that the recorded solution spills. I slide on when it's empty.
- A visit is a stop on a square that shares a side with the house. Starting there isn't one.

Neighbors:
- They leave by any side of their house, and never cut a corner or pass through another house. They
  never block a slide, or each other.
- The nearest square to the bakery, where one with no way there waits, may be their own house.
  Nearness is counted along rows and columns, whatever is between.
- One turns back only if new grit gives them a route, perhaps no better, that misses the square
  they're on, and only as far as the first square that's on it. So one who has reached the bakery
  stays there, until an undo or a restart.
- An undo, or coming back to a town, shows everyone at rest.

Attempts and tips:
- Undo and restart still work after a win, but `t` gives no tip. A restart with no moves made is no
  step for undo, and nor is a change of town.
- The count of moves, the praise for making par and the tips go by the present attempt alone.
- A town that I haven't won is "new" in the list if I've cleared it, or only asked for a tip there.

Keys and screens:
- Keys are handled in order, so holding `n` can keep even `q` waiting for several seconds.
- The keys still work behind a request for a larger window. The help scrolls if it doesn't fit.
- The list shows things as they were when it was opened, apart from the towns that I've cleared
  since. The help can't be opened over it, nor it over the help.
- Choosing another row with the mouse drops the question about clearing. A key whose code isn't
  recognized, such as the keypad's 5 without Num Lock, never reaches the game, so doesn't. After a
  clearing, the next `x` asks afresh.
- The warnings take a row of their own, so a window that was only just large enough may ask to be
  enlarged.
- Quitting past the first town prints how to come back.

Saving:
- A game learns of another's progress within a second, but doesn't change the attempt that's on the
  screen. The town that I was last in is where I last arrived, played or pressed `q`, in any game. A
  clearing is none of those.
- A clearing changes an attempt even if the town was new, and looking at a town doesn't. If two
  windows show the latest attempt, the later to give a tip or wipe one out says whether it has one.
- If any of a town's saved moves don't fit it, its attempt and its restarts are put aside together.
  Its best is judged separately. Clearing a town past the tour from elsewhere drops its attempt
  untried.
- The warning of damage stays until I quit. The warning that nothing is being saved stays until a
  save works, which is tried again and again.
- Quitting waits up to 30 seconds if another game is in the middle of a save. Ctrl-Z waits up to
  three, for that and the disk together, and not at all if everything is saved already.
