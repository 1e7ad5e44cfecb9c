# The Cool Side Patience

This is a game of patience, or solitaire, for someone who can't sleep, and it's played in a
terminal. Every pillow card has two faces, moving a run turns it over, and a card that's left on top
grows too warm to lay anything on. You win by clearing all the cards, which is called falling
asleep. Each deal is a numbered *night*, and a *diary* remembers where you left each one.

## Build it and play
You need the Stet toolchain, and a terminal of at least 76 by 20 as both the game's input and its
output. In this folder, build the game and open night 1 with a new diary:

    stet build
    tmp/main --night 1 --diary tmp/first-diary

1. Press `a` to pick up the 3 at the foot of pile a, and `g` to lay it on the empty pile. It flips
   as it moves, so it lands as a 6.
2. Press `a` and then `e`. The next card of pile a, a 6, lands as a 3 on the 4 of pile e.
3. Press `h` for a hint. It picks up a card for you, and the screen then says:

```
The Cool Side Patience                           night 1 · turn 2 · 24 cards

   [a]         b          c         ▸d◂         e          f          g
╭ 5 ─(4)─╮ ╭ 3 ─(6)─╮ ╭ 8 ─(1)─╮ ╭ 2 ─(7)─╮ ╭ 7 ─(2)─╮ ╭ 6 ─(3)─╮ ╭ 6 ▄(3)─╮
╭ 5 ▂(4)─╮ ╭ 1 ─(8)─╮ ╭ 2 ─(7)─╮ ╭ 6 ─(3)─╮ ╭ 8 ─(1)─╮ ╭ 2 ─(7)─╮ │  mild  │
│  cool  │ ╭ 8 ─(1)─╮ ╭ 4 ─(5)─╮ ╭ 4 ─(5)─╮ ╭ 7 ─(2)─╮ ╭ 2 ─(7)─╮ ╰────────╯
╰────────╯ ╭ 6 ▄(3)─╮ ╭ 8 ▄(1)─╮ ╭ 5 ▄(4)─╮ ╭ 4 ─(5)─╮ ╭ 8 ▄(1)─╮
           │  mild  │ │  mild  │ │  mild  │ ╭ 3 ▂(6)─╮ │  mild  │
           ╰────────╯ ╰────────╯ ╰────────╯ │  cool  │ ╰────────╯
                                 ┆ 4  (5) ┆ ╰────────╯






Found a win in 30 moves. Lay 1 card from a on d.
Holding 1 card. Letter to lay, t to turn, ↑↓ more/fewer, Esc to put back.

a-g pile   u undo   h hint   n new deal   l diary   ? rules   q quit
```

Press `d` to take that advice, `u` to undo a turn, or `q` to quit. To try the example again from its
start, remove tmp/first-diary.

From then on, run `tmp/main` by itself. It opens the night where you left off, or a random one the
first time, and keeps its diary in ~/.coolside. `--night N` opens another night, whose number always
gives the same deal, and `--diary FILE` keeps the diary in another file.

## Rules
- There are 24 cards in seven piles, one of which starts empty. A card's two numbers add up to 9.
  The one underneath is shown in parentheses.
- A *run* counts down by one to the exposed end of a pile. Each turn you move a run, or the end of
  one. It flips as a block, so 7 6 5 lands as 4 3 2.
- It lands on the next number up, here a 5, or on any empty pile. So two piles fit when their
  exposed numbers add up to 10.
- Once a night you may *turn the pillow*: the cards in hand flip where they lie, whatever is under
  them, so 6 5 becomes 4 3. It's a move like any other, and undoing it gives it back.
- After each move, every exposed face warms by one step, even one that has just landed, and every
  hidden face cools by one. The steps are cold, cool, mild, warm and too warm. Nothing can be laid
  on a face that's too warm, but it can be moved.
- A whole run, from 8 down to 1, drifts off. Clear all three and you're asleep.

| Key | What it does |
|-|-|
| `a` to `g` | Picks up a pile's run, and then lays it on another. Outlines show where it can land |
| `↑` `↓` | Holds more or fewer cards of the run |
| `Esc` | Puts them back |
| `t` | Turns the pillow, with the cards in hand |
| `u` | Undoes a turn, as far back as the deal |
| `h` | Looks ahead. If it finds a win, it picks up the run to move and says what to do with it |
| `n` | Opens the next night |
| `l` | Shows the diary |
| `?` | Shows the rules |
| `q` | Quits |

A hint says that it found a win, that there's no way to win, or that it gave up looking. Without
a win it names no move, puts back any cards in hand, and tells you to undo and ask again. It
turns the pillow only if there's no win without it.

## The diary
Each turn, undo and change of night is saved before it's shown. A night reopens where you left it,
or at its deal if you left it asleep. Without `--night` you get the night that was last on the
screen, or the next one if you left that asleep.

`l` lists the nights that you've played, with the latest first. Your *best* for a night is the
fewest turns in which you've fallen asleep on it. Mark a night with `↑` and `↓`, or type or paste
any night's number, and press `Enter` to open it. `Esc` goes back to the game.

If the diary can't be saved, the game says why and you can still play. The last section,
[When the diary can't be saved](#when-the-diary-cant-be-saved), says what to do.

## What's proved
`stet prove` proves each of these, within the limits that the next section gives.

**Turns**
- A move is allowed exactly when the rules allow it, so nothing is laid on a face that's too warm.
  A refused move changes no card and takes no turn.
- Picking up takes a pile's whole run, and holding more or fewer reaches every length of it.
- A turn does just what the rules say to every card. The run lands reversed and flipped, each card
  keeps its two numbers, each face warms or cools from its own warmth, and cards only leave as a
  whole run.
- However you play and undo, the cards that remain have just the numbers that whole runs need.
- Undo takes back exactly one turn, and restores the warmth of every face.
- Laying a run plays just the cards in hand. Picking up, holding more or fewer, putting back and
  asking for a hint leave the game as it was.
- The message says that you're stuck exactly when cards remain and no legal move does, counting the
  pillow, and that you're asleep exactly when none remain.

**The pillow**
- A game never has the pillow turned twice. Only undoing the turn that used it gives it back.
- While it's unused, any cards in hand can be turned. That flips just those cards, and moves no card
  to another pile. With empty hands, once it's used or when you're asleep, the game and any cards in
  hand stay as they were.
- No turn leaves a covered face too warm, so the pillow never lands on one.
- The message says that no run can be laid exactly when your hands are empty and turning the pillow
  is the only legal move.
- The held pile's own letter only puts the cards back.

**Hints**
- A hint says that it found a win only if it holds moves that win from the current layout. If you
  follow the hints, you win in that many moves, even if you put the cards back and pick them up
  yourself. Each win is also played through before it's first shown, as a check.
- A hint says that there's no way to win only if no moves at all can win, even with the pillow.
- A hint's win turns the pillow, first or later, only if no moves at all can win without it, however
  you came to that layout.
- A hint picks up cards only for the first move of a win that it has found. Any other hint leaves
  your hands empty, and tells you to undo.
- Asking again gives the same answer without searching, until a turn is played or undone or a night
  is opened. After a turn or an undo, a hint may keep to an earlier win, but only if that still wins
  from the current layout. A new search might have found a different one.
- At the deal, a hint always finds a win, and undoing every turn always leads back to the deal. So
  if you undo whenever a hint says to or you're stuck, you come to a win that you can follow.

**Deals**
- Every night deals 24 cold cards in six piles of four, with six each of 1 and 8, 2 and 7, 3 and 6,
  and 4 and 5. Its pillow is still to be turned.
- Every deal can be won without the pillow, since a shuffle is kept only once the look-ahead has won
  it that way.
- Play starts with a game from the deal of the night that was asked for, if one was. `n` opens the
  next night's number and cards.

**The diary**
- The diary in memory always has the night and the moves that are on the screen, and playing one
  night changes no other night's game or best.
- While the diary is being saved, an unfinished night reopens just as it was left, with the warmth
  of every face and every layout that undo goes back to. A night that's new or was left asleep opens
  at its deal.
- Falling asleep gives a night a best of at most that many turns. A best only changes to the turns
  of the game on the screen, played by the rules until no cards remain, and it never gets worse.
- The bytes that are made for the file read back as the same diary, in the same order. Getting them
  to the disk and back is only tested.

## Where the proofs stop
The proofs start at the player's actions, such as "undo" or "choose this pile", and end at the game's
state and the first words of its messages. They're about calls that return, so they don't rule out
a panic, or a search or a deal that never ends. Indexes, and that a card's two numbers differ, are
checked at run time wherever the compiler can't prove them.

## What's only tested
`stet test --scripts` checks these on examples, in random games and in the built program.
- Each key does its own action, once, and `n` asks before it gives up a game that isn't saved. Whole
  games are played by their keys against a model.
- Each change is saved before it's shown, and the diary still opens with it after a kill, a power
  cut or a failing disk. Those are simulated at each step of a save, and the built program is also
  killed as it saves.
- If a save fails, a game that's under way goes on, and a night that was just opening goes back to
  its deal.
- A damaged file is noticed and left alone, including one with random bytes, text or another diary
  after its own. Only one copy of the game has the diary at a time, even as exact copies replace the
  file.
- A run starts from the diary in its file, even one that an earlier version wrote. The diary's page
  has the right order and words, and takes its keys and pastes. Random play across nights and
  restarts is compared with a model.
- Starting and playing stay quick with 1,000 nights, and holding down `h` takes about as long as one
  hint. Both are timed in the built program.
- Keys leave the game alone while the window is too small to show it.
- The screen shows the game faithfully. After every key of the games that are played against a
  model, the title, the messages and each face's number and warmth are compared with it. Colors, the
  highlight, piles that are drawn two cards to a row, other sizes of window and the example above
  have tests of their own.
- The rest of each message is right, such as the number of moves and the piles that a hint names.
  That includes the words about the pillow, and when `t` is offered.
- The search finds wins once play has left the deal, and doesn't just give up. Doing what the hints
  say is also played out to sleep, from random openings.
- A night keeps its deal from one version to the next. That's checked for a few nights.
- The game reads its command line, refuses to start without a terminal, quits when it's asked to and
  puts the terminal back.

## When the diary can't be saved
If the file is damaged, in use by another copy or out of reach, the game says so and you can still
play. The title then ends with "not saved", the file is left alone, nights open at their deal, and
`n` asks before it gives up a game. To start afresh after damage, quit, and rename or remove the
file. The next run makes a new diary.

If the file is replaced during play by an exact copy, as syncing does, saving goes on there.

A file with anything after its diary is damaged, unless that looks like what's left of a save that
was cut short. A save first puts a spare copy at a multiple of 4,096 bytes, with zeros before it.
So the game takes all that follows the diary for its own, and erases it, in two cases:
- It starts with zeros, and they reach such a multiple or the end of the file.
- It has the start or the end of a diary just where a spare copy's would be.

That's the limit of what the file can show. Text that's added after a kill or a power cut, while a
spare copy is still in the file, is erased with it. So is a second diary that happens to start on
such a multiple. One that starts anywhere else is always noticed.
