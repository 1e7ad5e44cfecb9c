# Notes

## Open questions
- An exact copy replaces the diary, and a second copy of the game takes it and plays a turn. The
  first then finds a file that's both taken and different. It says "out of reach", as it does for
  any other diary, since it can't tell that the file was once the same. Would "in use" be better?

## Rules that must always hold
1. Each card keeps the same two numbers, and no card is lost or doubled.
2. A run that I move lands in reverse order, showing its other faces.
3. Each face has its own warmth. It warms each turn that it's exposed and cools each turn that it's
   hidden, and nothing is ever laid on a face that's too warm.
4. Undo puts everything back exactly, including the warmth of every face.
5. I'm told that I'm stuck only when no legal move remains. Turning the pillow is one, until it's
   used.
6. A hint claims a win only after finding one, and says there's no way to win only if there's none,
   even by turning the pillow.
7. Every deal can be won.
8. A hint names a move, or picks up cards, only as the first move of a win that it has found.
9. A hint's answer is never carried over to a layout that it isn't true of.
10. At the deal, a hint always finds a win. So if I do just what the hints say, undoing when they say
    so or when I'm stuck, I always end up asleep.
11. Every night keeps the cards that it has today.
12. An unfinished night reopens exactly as I left it, with the warmth of every face, and undo still
    leads back turn by turn to its deal.
13. However the program stops, even if it's killed, the diary still opens, with all that I saw while
    it was saving.
14. A night's best is a game that I really won, and it never gets worse.
15. A game never has the pillow turned twice in it.
16. Turning the pillow flips just the cards in hand, and moves no card to another pile.
17. The game never erases what it didn't write, within the limit that README.md gives.
18. I'm told that no run can be laid only when the pillow is my one way on.
19. A hint's win turns the pillow only if there's no win without it, however I came to that layout.

## Other rules
- Picking up, putting back and asking for a hint take no turn, so nothing warms.
- The face that lands on top warms in that same turn.
- A run is flipped where it lies only by `t`, which turns the pillow. That takes a turn, and undoing
  the turn gives it back. A night reopens with its pillow as it was left.
- `t` takes no turn with empty hands, or once the pillow is used, and any cards stay in hand. It
  does nothing when you're asleep. The "Holding" row offers it until it's used.
- When the pillow is the only legal move and your hands are empty, the row that asks for a pile's
  letter says instead that no run can be laid, and to turn one with `t` or undo.
- After the pillow is turned, a pile can grow too tall for the screen. The outlines on it, and then
  its deepest cards, are then drawn two to a row, to be read from left to right. Such a card shows
  its upper number and the warmth of both faces.
- A refused run stays in hand, so that another pile can be tried.
- Following the hints wins in as many moves as the first one said, which may not be the fewest.
- A hint saves the pillow. It searches again with it only if it has found that there's no win
  without it. When that's the move to make, it picks up the cards and says to press `t`. Such a
  win is forgotten if you undo to before the turn at which it was found, and the next hint searches
  afresh.
- A hint gives up after about 30,000 layouts in either search, and then says to undo and ask again.
  It puts back any cards in hand and undoes nothing itself, so you may still play on.
- Asking for a hint again gives the same answer with no wait, until a turn is played or undone or
  a night is opened. Picking up, putting back and reading the diary in between make no difference.
- A game that can't be won isn't called stuck while a move remains. Only a hint tells you.
- While nothing is being saved, `n` has to be pressed twice once a turn has been played, unless
  you're asleep.
- Nights run from 0 to 4,294,967,295, and then start again. A random one is from 1 to 99,999.
- While the window is too small to show the game, keys do nothing to it. You can still quit.
- `q` quits at once, without asking.
- The diary keeps the night that was last on the screen, and the game of every night on which a turn
  was played, even if it was undone. Each turn, undo and change of night is saved before it's shown.
- A night opens with empty hands and no hint, and says "Welcome back." if it's past turn 0. Opening
  one that was left asleep puts its row back to turn 0, and keeps its best.
- A best counts with or without hints or the pillow. The page counts a night as slept if it has one.
- On the page, the mark stops at the ends, and the game's keys do nothing. A typed number comes
  before the mark. One above 4,294,967,295 is refused and cleared.
- On the page, a paste of digits counts as typing them, and never opens the night by itself. Spaces
  and line ends before and after are ignored, but a tab isn't. Any other paste there does nothing,
  and a paste in the game plays nothing.
- A missing or empty file is a new diary. Its folder is never made.
- The diary is "damaged" if the file holds anything else, "in use" if another running copy has it,
  and "out of reach" if it can't be read or written. That includes having no home folder, and a file
  that's removed or swapped for another diary during play. One that has something added to it during
  play is "damaged", as it would be at the start.
- If an exact copy replaces the file during play, the next save moves to it without a word, and
  keeps other copies of the game out from then on. If one of them took it first it's "in use", or
  "out of reach" once that one has changed it, since it then holds another diary.
- Once it can't save, it leaves the file alone for the rest of the run. Nights open at their deal,
  even the one whose opening couldn't be saved. `l` repeats the reason, and leaves cards in hand.
  However you quit, standard error names the file and the reason.
- A diary that can't be opened gives nothing to go by, so without `--night` the night is random.
