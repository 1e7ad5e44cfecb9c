# The Cool Side Patience

A patience for someone who can't sleep. Every pillow card has two faces, moving a run turns it
over, and a card that's left on top grows too warm to lay anything on.

    stet build
    tmp/main              # a random night
    tmp/main --night 1    # a night's number always gives the same deal

It needs a terminal of at least 76 by 20, as both its input and its output.

## Rules
- There are 24 cards in seven piles, one of which starts empty. A card's two numbers add up to 9.
  The one underneath is shown in parentheses.
- A *run* counts down by one to the exposed end of a pile. Each turn you move a run, or the end of
  one. It flips as a block, so 7 6 5 lands as 4 3 2.
- It lands on the next number up, here a 5, or on any empty pile. So two piles fit when their
  exposed numbers add up to 10.
- After each move, every exposed face warms by one step, and every hidden face cools by one: cold,
  cool, mild, warm, too warm. Nothing can be laid on a face that's too warm, but it can be moved.
- A whole run, from 8 down to 1, drifts off. Clear all three and you're asleep.

| Key | What it does |
|-|-|
| `a` to `g` | Picks up a pile's run, and then lays it on another. Outlines show where it can land |
| `↑` `↓` | Holds more or fewer cards of the run |
| `Esc` | Puts them back |
| `u` | Undoes a turn, as far back as the deal |
| `h` | Looks ahead. If it finds a win, it picks up the run to move and says where to lay it |
| `n` | Deals the next night |
| `?` | Shows the rules |
| `q` | Quits |

A hint says that it found a win, that there's no way to win, or that it gave up looking. Without
a win it names no move, puts back any cards in hand, and tells you to undo and ask again.

## What's proved
**Turns**
- A move is allowed exactly when the rules allow it, so nothing is laid on a face that's too warm.
  A refused move changes no card and takes no turn.
- Picking up takes a pile's whole run, and holding more or fewer reaches every length of it.
- A turn does just what the rules say to every card. The run lands reversed and flipped, each card
  keeps its two numbers, each face warms or cools from its own warmth, and cards only leave as a
  whole run.
- However a deal is played and undone, the cards that remain are just those for some whole runs.
- Undo takes back exactly one turn, and restores the warmth of every face.
- Laying a run plays just the cards in hand. Picking up, holding more or fewer, putting back and
  asking for a hint leave the game as it was.
- The message says that you're stuck exactly when cards remain and no legal move does, and that
  you're asleep exactly when none remain.

**Hints**
- A hint says that it found a win only if it holds moves that win from the current layout. If you
  follow the hints, you win in that many moves, even if you put the cards back and pick them up
  yourself. A win is also replayed on every call, as a check.
- A hint says that there's no way to win only if no moves at all can win.
- A hint picks up cards only for the first move of a win that it has found. Any other hint leaves
  your hands empty, and tells you to undo.
- Asking again gives the same answer without searching, until a turn is played or undone or there's
  a new deal. An answer that's kept is always the one that the current layout would get afresh.
- At the deal, a hint always finds a win, and undoing every turn always leads back to the deal. So
  if you undo whenever a hint says to or you're stuck, you come to a win that you can follow.

**Deals**
- Every night deals 24 cold cards in six piles of four, with six each of 1 and 8, 2 and 7, 3 and 6,
  and 4 and 5.
- Every deal can be won, since a shuffle is kept only once the look-ahead has won it.
- Play starts with the cards of the night that was asked for, or of the random one. A new deal has
  the next night's number and cards.

## Where the proofs stop
They start at the player's actions, such as "undo" or "choose this pile", and end at the game's
state and the first words of its messages. They're about calls that return, so they don't rule out
a panic, or a search or a deal that never ends. Indexes, and that a card's two numbers differ, are
checked at run time wherever the compiler can't prove them.

## What's only tested
- That each key does its own action, once, and that `n` asks before it gives up a game. Whole games
  are played by their keys against a model.
- That keys leave the game alone while the window is too small to show it.
- That the screen shows the game faithfully. After every key of those games, the title, the
  messages and each face's number and warmth are compared with the model. Colors, the highlight and
  other sizes of window have tests of their own.
- The rest of each message, such as the number of moves and the piles that a hint names.
- That the search finds wins once play has left the deal, and doesn't just give up. Doing what the
  hints say is also played out to sleep, from random openings.
- That holding down `h` takes about as long as one hint, in the built program.
- That a night keeps its deal from one version to the next, for a few nights.
- Reading the command line, refusing to start without a terminal, quitting, and putting the terminal
  back.
