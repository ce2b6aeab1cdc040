# Reviews

## 2027-01-09, at 050c612
One bug was found, and it's a narrow one. All of this was seen in the built program, on a terminal.

### Bug: a win made just before Ctrl-Z isn't saved while the game is suspended
- Input: with an empty home folder, run `grit-sack 1` from a shell. Press `d`, and wait a second.
  Press `s`, which wins, and Ctrl-Z straight after it. Wait three seconds, `kill -9` the stopped
  game, and start again.
- Right answer: town 1 is won, with "Best: 2 ★". Rule 12 and README.md say that what I did a second
  ago survives a killed game.
- What it did: town 1 has 1 move and no best, and there's no warning. That happened 10 times in 10.
  A second game that's started while the first is suspended doesn't have the win either.
- How narrow: with 0.1 s between `s` and Ctrl-Z, the win was unsaved about half the time, and with
  0.15 s or 0.3 s it was saved. Nothing was lost if the suspended game was ended by a plain `kill`,
  or by closing its terminal.

### For the owner to decide
Each of these could hurt a player, but the documents allow it, or an owner could fairly want it.
1. **A game that's suspended during a save stops every other game from saving.** Ctrl-Z within 0.2 s
   of a move did that 9 times in 687. A second game then won town 1 and said "Progress isn't being
   saved." Its `q` waited 30 seconds without a word, and its star was lost.
2. **Clearing a won town shows nothing.** Town 1, `ds`, `m`, `xx`: the row still says "best 2 ★", but
   the winning moves are gone, past undoing. This is the open question in NOTES.md.
3. **A tip in a second window replaces the first window's attempt.** Open town 4 twice. Play `wawd` in
   one, and then press only `t` in the other, which still shows the start. Quit both: town 4 has 0
   moves. Rule 13 allows it, since a first tip counts as a change.
4. **A town that another game has cleared still looks played.** Play `wa` in town 4, and clear it from
   a second game. The first still shows 2 moves, though its list says "new", and quitting drops them.
5. **The keypad's 5 doesn't drop the question,** as NOTES.md says. Town 4, `wa`, `m`, `x`, that key
   without Num Lock, `x`: the town is cleared, though rule 14 asks for `x` twice running.
6. **A saved file that's a link to somewhere outside `.grit-sack` counts as unreadable.** The game
   warns, starts at town 1 with no progress, and renames the link. The file that it led to is
   unharmed. Making `.grit-sack` itself a link works.
7. **A saved file that has lost whole lines is trusted.** Delete the line with a best, and that best
   is missing with no warning. Or put an older file in its place while a game is open: that game goes
   on showing the bests that it loaded, and the next game doesn't have them.
8. **"It's hard to tell" can advise undoing a game that can be won,** as README.md allows. Town 19,
   `wwsdadwawads`, `t`: "Undo 7 moves to get back on track." But `ssdwasasassddwsaassaasdwa` wins from
   there. It said "hard to tell" in 8 of 1,048 tips after random play.

### Tried, with nothing wrong
- 25,000 random keys against a separate model of the rules: moves, undo, restarts, tips, stars, the
  list, clearing, and starting again after `q`, Ctrl-C or a kill. 414 of the tips, in towns 1 to 8,
  were compared with a full search.
- The par of every town of the tour, and of 943 built ones, against a separate solver. Each of the
  built ones was then won in par, and the slowest took 0.2 s to appear.
- Those 1,048 tips, in towns 9 to 139, of which the slowest took 1.1 s. An attempt of 20,000 moves.
- The ASCII and control keys, function keys, a paste and the mouse, each after a first `x`.
- A saved file that's empty, cut short, doubled, altered, given CRLF line ends or a false best, or
  removed during play. Odd and missing home folders, a limit on file size, and a single processor.
- Eight games that win and quit at once, signals, a closed terminal, windows from 1 by 1 to 300 by
  100, and town numbers up to 2^63 - 1 and beyond.

### What's called proved
Three slips were made in a copy, one at a time, and each left all 132 claims proved. README.md now
names those gaps. The program itself is right in all three.
- Changing town forgets all progress. Tests catch it.
- Reading a saved attempt drops the remembered one, and doesn't replace it. Tests catch it.
- Coming back to a town that was won in par with a tip gives it a star. **None of the 181 tests
  catches it.** A case for one: town 1, `tdsnp`, has to show "Best: 2" with no star.

## 2027-01-09, a second review, at bd6bfd4
The code is the same as above, so this review looked elsewhere, and what's above still stands. One
more bug was found, and it too is narrow.

### Bug: in a window that just fits the town, progress is lost and the warning is never shown
Both cases are in a window of 80 by 23, which is what tmux leaves of 80 by 24. Town 16 fits that
exactly, and so do towns 19, 22 and every third one after them.
- Input, a failing save: with an empty home folder, run `grit-sack 16`, and play
  `wsasasdwdsaawsddwaadsaw`. Wait a second, and make saving fail, as a full disk would, with
  `prlimit --pid PID --fsize=0`. Press `a`, which wins in par. Wait two seconds, and press `q`.
- Input, a damaged file: town 1, `ds`, `q`. Replace what's in `.grit-sack/progress` with "rubbish".
  Run `grit-sack 16`, wait a second, press `q`, and start again.
- Right answer: at some point before it ends, the game says "Progress isn't being saved." in the
  first case, and "Some saved progress couldn't be read." in the second. README.md and NOTES.md
  promise those words. NOTES.md lets the game ask for a larger window too, but says that they stay.
- What it did: the whole screen was "This town needs a window of 79 by 24. Enlarge it, or press q to
  quit." On `q` it printed only how to come back, and exited with 0. The next game had no warning
  either. In the first case it had 23 moves and no best, so the win and its star were gone. In the
  second, town 1 had no best, though the rubbish was put aside properly.
- How narrow: enlarging the window or pressing `m` shows the warning, and 80 by 24 always has room.
  The help hides it too, at any size, and `q` from there is just as silent.

### For the owner to decide
1. **Backspace doesn't undo on a terminal that sends it as Ctrl-H,** even after `stty erase ^H`. Town
   4, `wa`, that key: still 2 moves. `u` and `z` are there for such a player.
2. **With Caps Lock on, no letter works,** though README.md and the help write "WASD" and "HJKL".
3. **A signal can wait behind a run of `n`.** Town 40, 80 of `n` at once, and a plain `kill` half a
   second later: it ends after 5 s, with "the grace period after a signal ran out" and a stack trace.
   With a hangup in its place, a move made before the run was still saved.
4. **Keys wait while the terminal takes no output.** Stop its output, play `ds` in town 1, and
   `kill -9` the game 1.5 s later: only `d` was saved. If the output resumes first, the win counts.

### Tried, with nothing wrong
- Towns 1 to 18,000, printed by a throwaway caller and checked against a separate model. Every
  solution wins and leaves no spare scoop, and no two maps are alike. Each built town has a climb and a
  stop on old grit, can't be won under par, and took less than 0.2 s. The rest was in the built program.
- 172 games, mostly in built towns, played at random and then won by following 1,152 tips. The grit,
  arrows, figures and statuses were read from the screen after the animation, and matched the model.
- Tips after 501 long walks in the largest towns past 600: the slowest took 2.0 s, and the largest
  227 MB. After each of 165 harmless detours in the tour, the tip named a direction.
- The list with the wheel, clicks, drags, Home, End, Page Up, Tab and keys typed ahead, around an `x`.
  43,000 random keys, clicks and resizes across the town, the list and the help, with no panic.
- The folder removed, renamed, replaced by a copy or by a link during play. The file replaced by
  zeros, a folder, or a link that's good, dangling or a loop. Times in 2099, 6,000 won towns, and
  5,000 restarts in one town.
- Three games playing at once and killed at random, 40 times over. Five idle games, which write
  nothing. Ctrl-Z with a resize, `bg` and `fg`. Odd arguments, pipes, and other terminals' key codes.

Not tried: files that the player may not read or write, since the review ran as root.
