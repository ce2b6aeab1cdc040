# Notes

## Open questions about the spec
- **How long is a "long slide"?** The spec gives no number. Here each square of slope takes two
  squares of run-up, and when the run-up is spent she stops where she is, and doesn't slide back.
- **What counts as a visit?** Here it's stopping on a square that shares a side with the house.
  Starting there doesn't count, so in town 70 she begins beside Boris and still has to come back.
- **Does an empty sack end the game?** "While any remain" is read as no: she slides on, and her
  stops leave nothing.
- **How far back should a tip send me?** Here it's to the recorded solution. In town 4, after the
  keys `wawssdw`, it says to undo all 7 moves, though the town can be won after undoing 1. It could
  look for the fewest undos, which takes a search for each.
- **Should undo take back a restart or a change of town?** Here it doesn't, so one stray `r`, which
  is next to `t`, loses the attempt. It could be undone, or ask first.

## Rules that must always hold
1. I slide in a straight line until something stops me, and never through a wall or over grit.
2. Each stop on bare ice costs me exactly one scoop while I have any, and leaves one patch just
   there. Nothing else costs a scoop or leaves grit.
3. I can't get up an icy slope without a long enough slide.
4. A neighbor comes out only after my visit, and walks only on unbroken grit and shelter.
5. I win exactly when I've visited every neighbor and each of them can reach the bakery.
6. Every town that I'm given can be won, by the solution that's recorded with it.
7. Undo puts everything back as it was: me, the ice, the grit, my sack and my visits.

## Other rules that a player would notice
- She starts in the bakery, which counts as shelter. She needn't go back there to win.
- The edge of town stops her as a wall does. A step that can't move her isn't a move, and costs nothing.
- Going down or across a slope counts as run-up. A gritted slope needs no run-up to step onto.
- Neighbors leave by any side of their house, and never cut a corner or pass through another house.
- A neighbor with no way to the bakery waits on the nearest square to it that they can reach,
  which may be their own house. Nearness is counted along rows and columns, whatever is between.
- A neighbor turns back only if new grit gives them a route that misses the square they're on. So
  one who has reached the bakery stays there, until an undo or a restart. The new route may be no
  better than the old. They go back only as far as the first square that's on it.
- Neighbors never block a slide, or each other.
- After a win she can't slide, but undo and restart still work.
- Par is the length of the recorded solution, and the sack holds just the scoops that it spills.
- A built town's recorded solution has a climb, and a slide that old grit stops.
- A tip says that there's no way to win only after a complete search. If the search is too large, it
  says that it's hard to tell. Either way it counts the undos back to the recorded solution.
- A window that's too small for a town and its words says what size to make it, and the keys still
  work behind that. The help scrolls if it doesn't fit.
- Keys are handled in order, so holding `n` or `t` can keep even `q` waiting for several seconds.
- Restarting or changing towns forgets the moves. Nothing is saved, every town is open from the
  start, and quitting past the first town prints how to come back.
