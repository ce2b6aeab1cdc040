# Notes

## Rules that must always hold
1. I slide in a straight line until something stops me, and never through a wall or over grit.
2. Each stop on bare ice costs me exactly one scoop while I have any, and leaves one patch just
   there. Nothing else costs a scoop or leaves grit.
3. I can't get up an icy slope without a long enough slide.
4. A neighbor comes out only after my visit, and walks only on unbroken grit and shelter.
5. I win exactly when I've visited every neighbor and each of them can reach the bakery.
6. Every town that I'm given can be won, by the solution that's recorded with it.
7. Undo puts everything back as it was, after a restart just as after a move: me, the ice, the
   grit, my sack and my visits.
8. After I make the undos that a tip advises, the town can be won. Unless a search was too large, it
   couldn't be won with fewer.
9. A town that I come back to is just as I left it, and undo goes on there as if I'd never left,
   unless I've cleared it.
10. A best is the length of a real win in that town. Nothing that I do in the game makes a best worse
    or takes away a star.
11. Whatever the saved data holds, I'm shown only positions that legal moves reach from the town's
    start.
12. What I did a second ago survives a killed game, a kill during a save damages nothing, and saved
    progress that can't be read is put aside, never destroyed.
13. With two games open, neither loses the other's bests, stars, or attempts in other towns. If both
    play one town, the attempt that changed last is kept.
14. No town is cleared unless I've pressed `x` twice running on its row.
15. Clearing a town changes no other town.
16. When I quit, I'm told if any progress couldn't be saved or read, whatever the window was showing.
17. Ctrl-Z never costs progress, in that game or another.
18. Asking for a tip never loses a move that I made in any window.
19. Clearing a town that I've won clears only its attempt. It keeps its best, its star and its row.

## Other rules that a player would notice
- She starts in the bakery, which counts as shelter. She needn't go back there to win.
- Each square of slope takes two squares of run-up. When the run-up is spent she stops where she is,
  and doesn't slide back.
- A visit is a stop on a square that shares a side with the house. Starting there isn't one.
- She slides on with an empty sack, and her stops then leave nothing.
- The edge of town stops her as a wall does. A step that can't move her isn't a move, and costs nothing.
- Going down or across a slope counts as run-up. A gritted slope needs no run-up to step onto.
- Neighbors leave by any side of their house, and never cut a corner or pass through another house.
- A neighbor with no way to the bakery waits on the nearest square to it that they can reach,
  which may be their own house. Nearness is counted along rows and columns, whatever is between.
- A neighbor turns back only if new grit gives them a route that misses the square they're on. So
  one who has reached the bakery stays there, until an undo or a restart. The new route may be no
  better than the old. They go back only as far as the first square that's on it.
- Neighbors never block a slide, or each other.
- After a win she can't slide, but undo and restart still work.
- Par is the length of the recorded solution, and the sack holds just the scoops that it spills.
- A built town's recorded solution has a climb, and a slide that old grit stops.
- A tip says that there's no way to win only after a complete search. If the search is too large, it
  says that it's hard to tell. Either way it counts the undos back to the latest position that it
  knows can be won, by any way, and goes past any that's too large to search.
- A tip comes within about two seconds, however many moves have been made. Asking for it again takes
  no wait.
- A window that's too small for a town and its words says what size to make it, and the keys still
  work behind that. The help scrolls if it doesn't fit.
- Keys are handled in order, so holding `n` can keep even `q` waiting for several seconds.
- A restart is one step for undo, which brings back the attempt with its moves, and its win if it
  had one. Moves made since are undone first, and several restarts are taken back latest first. A
  restart with no moves made is no step.
- An undo shows everyone at rest, so a slide or a walk that a restart cut short is shown as finished.
- The count of moves, the praise for making par and the tips go by the present attempt alone.
- Each town keeps its attempt, with its moves, restarts, win and tip, and I come back to everyone at
  rest. Undo never takes back a change of town.
- Every town is open from the start, and quitting past the first town prints how to come back.
- A best counts from the winning key. A win in par earns a star, unless a tip was given in that
  attempt. `t` after a win gives no tip.
- A tip belongs to its attempt. Only `r` or a clearing wipes it out, even with no moves made, and
  undoing a restart brings back the old attempt with its own tip, or with none if it had none.
- A town in which I've only asked for a tip is "new" in the list, and isn't listed if it's past the
  tour. The tip is still remembered.
- The list shows things as they were when it was opened, apart from the towns that I've cleared
  since. The help can't be opened over it, nor it over the help.
- Any key but `x` drops the question about clearing, even one that does nothing in the list. So does
  choosing another row with the mouse. After a clearing, the next `x` asks afresh. A key whose code
  isn't recognized, such as the keypad's 5 without Num Lock, never reaches the game, so doesn't count.
- A move, an undo, a restart with moves or a clearing changes an attempt, even if the cleared town
  was new. Looking at a town doesn't, and nor does giving a tip or wiping one out. If two windows
  show the latest attempt and do those, the later of them says whether it has a tip.
- A game learns of another's progress within a second, but doesn't change the attempt that's on the
  screen. The town that I was last in is where I last arrived, played or pressed `q`, in any game.
  A clearing is none of those.
- If any of a town's saved moves don't fit it, its attempt and its restarts are put aside together.
  Its best is judged separately.
- A town past the tour has to be built before its saved moves can be tried, so that's done when I go
  there. Until then the list trusts its saved par and best, if their checksum is right, and
  clearing it drops its attempt untried.
- "Some saved progress couldn't be read." stays until I quit. "Progress isn't being saved." stays
  until a save works, which is tried again and again. They take a row of their own, so a window that
  was only just large enough may ask to be enlarged. If there's no room for both, just that request
  is shown.
- Quitting waits up to 30 seconds if another game is in the middle of a save. Ctrl-Z waits up to
  three, for that and the disk together, and not at all if everything is saved already.
