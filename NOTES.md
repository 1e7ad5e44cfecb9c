# Notes

## Rules that must always hold
1. Each card keeps the same two numbers, and no card is lost or doubled.
2. A run that I move lands in reverse order, showing its other faces.
3. Each face has its own warmth. It warms each turn that it's exposed and cools each turn that it's
   hidden, and nothing is ever laid on a face that's too warm.
4. The pillow is never turned twice in a game. Turning it flips just the cards in hand, and moves no
   card to another pile.
5. Undo puts everything back exactly, including the warmth of every face.
6. I'm told that I'm stuck only when no legal move remains, counting the pillow until it's used, and
   that no run can be laid only when the pillow is my one way on.
7. A hint is true of the layout on the screen, however I came to it. It claims a win only after
   finding one, and names or picks up only that win's first move. Its win turns the pillow only if
   every win does, and it says that there's no way to win only if there's none, even with the
   pillow. At the deal it always finds a win, so if I do just what the hints say, undoing when they
   say so or when I'm stuck, I always end up asleep.
8. Every night keeps the cards that it has today, and its deal can be won.
9. An unfinished night reopens exactly as I left it, with the warmth of every face, and undo still
   leads back turn by turn to its deal.
10. A night's best is a game that I really won, and it never gets worse.
11. However the program stops, even if it's killed, the diary still opens, with all that I saw while
    it was saving.
12. The game never erases what it didn't write, within the limit that README.md gives.

## Other rules
**Playing**
- A refused run stays in hand, so that another pile can be tried.
- The "Holding" row offers `t` until the pillow is used.
- After the pillow is turned, a pile can grow too tall for the screen. The outlines on it, and then
  its deepest cards, are then drawn two to a row, to be read from left to right. Such a card shows
  its upper number and the warmth of both faces.
- Nights run from 0 to 4,294,967,295, and then start again. A random one is from 1 to 99,999.
- `q` quits at once, without asking, even while the window is too small to show the game.

**Hints**
- A hint's win may not be the shortest. One that turns the pillow is forgotten if you undo to before
  the turn at which it was found, and the next hint searches afresh.
- A hint searches with the pillow only once it has found that there's no win without it. Either
  search gives up after about 30,000 layouts. A hint undoes nothing itself, so you may play on.

**The diary**
- The diary keeps the game of every night on which a turn was played, even if it was undone.
- A night opens with empty hands and no hint, and says "Welcome back." if it's past turn 0. Opening
  one that was left asleep puts its row back to turn 0.
- A best counts with or without hints or the pillow. The page counts a night as slept if it has one.
- On the page, the mark stops at the ends, and the game's keys do nothing. A typed number comes
  before the mark. One above 4,294,967,295 is refused and cleared.
- A paste of digits on the page counts as typing them, and never opens the night by itself. Spaces
  and line ends before and after are ignored, but a tab isn't. Any other paste there does nothing,
  and a paste in the game plays nothing.

**The diary's file**
- A missing or empty file is a new diary. Its folder is never made.
- The diary is "damaged" if the file holds anything else, at the start or during play. It's "in use"
  if another running copy has it. It's "out of reach" if it can't be read or written, which includes
  having no home folder, and a file that's removed or swapped for another diary during play.
- If an exact copy replaces the file during play, the next save moves to it without a word, and
  keeps other copies of the game out from then on. If one of them took it first it's "in use", or
  "out of reach" once that one has changed it, since it then holds another diary.
- Once it can't save, it doesn't try again in that run. A game that's under way goes on, but a night
  whose opening couldn't be saved opens at its deal. `n` asks first only once a turn has been
  played, and not when you're asleep. `l` repeats the reason, and leaves cards in hand. However you
  quit, standard error names the file and the reason.
- A diary that can't be opened gives nothing to go by, so without `--night` the night is random.
