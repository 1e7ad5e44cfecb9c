# Reviews

The bugs below have since been fixed, and the questions settled. README.md and NOTES.md say what
holds today.

## 2027-01-07, at 2949996

### Bugs
1. **After an undo, a hint can spend the pillow when there's a win without it.**
   - Input: a new diary and `--night 698`. Play `b` `a`, then `a` `↓` `g`, then `g` `a`. Press `h`,
     `u` `u`, and `h` again, which is at turn 1.
   - Right answer: a win that saves the pillow. README.md says that a hint "turns the pillow only if
     there's no win without it". There is one: quit and reopen that same turn, and `h` says "Found a
     win in 29 moves. Lay 1 card from b on g." Following those hints ends asleep, without `t`.
   - What it did: "Found a win in 29 moves. Turn the pillow on 1 card of pile e, with t."
   - That win is real, so no game is lost. A search of random openings found about 100 such cases,
     in most of which the pillow comes later in the win.
2. **Whatever follows a diary in its file is erased without a word.** It takes a file that was changed
   by hand, as in an attempt to merge two diaries.
   - Input: play `a` `g` `q` with `--night 1 --diary one`, and again with `--night 2 --diary two`.
     Run `cat one two > both`, and start with `--diary both`.
   - Right answer: "The diary is damaged", with the file left alone. NOTES.md says that it's damaged
     "if the file holds anything else".
   - What it did: said "Welcome back." on night 1, and cut `both` from 104 bytes to the 52 of `one`
     before any key was pressed. Night 2 was gone, and standard error was empty. A line of text that's
     added to a diary is accepted, and lost, in the same way.

### For the owner to decide
- One wrong bit anywhere in the file makes every night and every best unreadable. The game says
  "damaged" and leaves the file alone, as it should. But there's no earlier copy, and it doesn't say
  how to start a new diary, so no later run saves until you move the file yourself.
- If the diary is replaced during play by an exact copy, as a program that syncs files may do, saving
  stops for the rest of the run. The game does say so, but `q` then drops the later turns without
  asking.

### Tried, with nothing wrong
- About 22,000 random steps in the built program, on 32 nights that included 0 and 4,294,967,295.
  Each face's number and warmth, the title, being stuck or asleep, and the bests were compared with a
  separate model. That covered the pillow, undo, hints, 199 wins and 409 kills between keys.
- A pile of 12 cards and its outlines at 76 by 20, keys in a window that's too small, `Esc` with a
  key right behind it, Ctrl keys, and typed nights that are too large or have 90 leading zeros.
- A diary that's empty, cut short, a folder, a pipe, in a missing folder or behind a link. One with a
  bit changed in each byte in turn. One that's emptied or swapped during play, or opened by a second
  copy. Stopping by SIGTERM, SIGHUP and SIGINT once it can't save.
- Pressing `n` through 600 nights, of which the slowest took 0.2 s.
- The gap that a hint which gives up doesn't try the pillow. It gave up in 4 of 3,501 random
  positions, and a search with the pillow found no win in any of those.

Not tried: a power cut, a full disk, and a file that may not be read or written.

## 2027-01-07, a second look, at 386e7ad

No new bugs. The code hasn't changed since the review above, so its two are still open.

### For the owner to decide
- A night's number can't be pasted on the diary's page. Play `a` `g` on night 1, press `l` and paste
  `157`, in a terminal that marks pastes, such as tmux. Nothing appears, and `Enter` opens night 1.
- A full disk hides a diary that can still be read. Play `a` `g` `q` on night 1, and start again
  while writes fail for lack of space. Night 1 is at its deal, and `l` shows no nights or bests, as
  NOTES.md allows. The reason given is "out of reach", which doesn't suggest freeing some space.
  Nothing is lost, and the game is back at turn 1 once there's room.
- A diary that's removed during play is only noticed at the next save. If `q` comes first, the game
  exits with 0 and says nothing, though it held the last copy of every night.

### Tried, with nothing wrong
All of this was in the built program, except that the deals and the searches used a caller of its code.
- What the first review left out. 147 runs each had one failed open, read, lock, write, sync, resize
  or rename, from a full disk, a disk error or a refused permission. Each kept saving or said that it
  wasn't, and the diary then opened with all that had been shown as saved. Also a limit on file size.
- 168 files as a power cut could leave them, torn by sector, in one save or in two in a row, for
  diaries of 52 bytes and 15 KB. Each opened at the turn before or after.
- Syncs that take seconds, with SIGTERM, SIGHUP or Ctrl-C in the middle of a save.
- 110,000 nights, including every one that can come up at random. Each has the deal that it had
  before the pillow, no two are alike, and the slowest took 0.34 s. A diary from that version opens.
- A new search at every turn of the hinted win, on 6,000 nights, as after reopening the night there.
  All 166,422 found a win without the pillow.
- Twelve games that build a pile of 16 cards, the tallest there can be, and are then reopened and
  undone to the deal. Every face and outline at 76 by 20 was compared with a separate model.
- A game of 5,002 turns, which reopened at once and undid to its deal. Putting an older diary back.
- Ctrl-Z, `bg`, `fg` and a resize while suspended, closing the terminal, keys right behind `q` or
  Ctrl-C, function keys, bytes that aren't UTF-8, and windows from 0 by 0 to 1,000 by 1,000.
- Odd values of `--night`, `--diary`, `HOME` and `TERM`, dangling and hard links, and a folder that's
  renamed during play.

Not tried: a real power cut, full disk or other user. The errors were injected with strace, and the
torn files were built by hand.
