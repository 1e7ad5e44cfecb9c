# Reviews

## 2027-01-07, at 2949996

### Bugs
1. **After an undo, a hint can spend the pillow when there's a win without it.**
   - Input: a new diary and `--night 698`. Play `b` `a`, then `a` `↓` `g`, then `g` `a`. Press `h`,
     `u` `u`, and `h` again, which is at turn 1.
   - Right answer: a win that saves the pillow. README.md says that a hint "turns the pillow only if
     there's no win without it". There is one: quit and reopen that same turn, and `h` says "Found a
     win in 29 moves. Lay 1 card from b on g." Following those hints ends asleep, without `t`.
   - What it did: "Found a win in 29 moves. Turn the pillow on 1 card of pile e, with t."
   - That win is real, so no game is lost. A search of random openings found about 100 such cases,
     in most of which the pillow comes later in the win.
2. **Whatever follows a diary in its file is erased without a word.** It takes a file that was changed
   by hand, as in an attempt to merge two diaries.
   - Input: play `a` `g` `q` with `--night 1 --diary one`, and again with `--night 2 --diary two`.
     Run `cat one two > both`, and start with `--diary both`.
   - Right answer: "The diary is damaged", with the file left alone. NOTES.md says that it's damaged
     "if the file holds anything else".
   - What it did: said "Welcome back." on night 1, and cut `both` from 104 bytes to the 52 of `one`
     before any key was pressed. Night 2 was gone, and standard error was empty. A line of text that's
     added to a diary is accepted, and lost, in the same way.

### For the owner to decide
- One wrong bit anywhere in the file makes every night and every best unreadable. The game says
  "damaged" and leaves the file alone, as it should. But there's no earlier copy, and it doesn't say
  how to start a new diary, so no later run saves until you move the file yourself.
- If the diary is replaced during play by an exact copy, as a program that syncs files may do, saving
  stops for the rest of the run. The game does say so, but `q` then drops the later turns without
  asking.

### Tried, with nothing wrong
- About 22,000 random steps in the built program, on 32 nights that included 0 and 4,294,967,295.
  Each face's number and warmth, the title, being stuck or asleep, and the bests were compared with a
  separate model. That covered the pillow, undo, hints, 199 wins and 409 kills between keys.
- A pile of 12 cards and its outlines at 76 by 20, keys in a window that's too small, `Esc` with a
  key right behind it, Ctrl keys, and typed nights that are too large or have 90 leading zeros.
- A diary that's empty, cut short, a folder, a pipe, in a missing folder or behind a link. One with a
  bit changed in each byte in turn. One that's emptied or swapped during play, or opened by a second
  copy. Stopping by SIGTERM, SIGHUP and SIGINT once it can't save.
- Pressing `n` through 600 nights, of which the slowest took 0.2 s.
- The gap that a hint which gives up doesn't try the pillow. It gave up in 4 of 3,501 random
  positions, and a search with the pillow found no win in any of those.

Not tried: a power cut, a full disk, and a file that may not be read or written.
