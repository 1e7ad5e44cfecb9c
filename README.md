# The Cool Side Patience

A patience for someone who can't sleep. Every pillow card has two faces, moving a run turns it
over, and a card that's left on top grows too warm to lay anything on.

    stet build
    tmp/main              # a random night
    tmp/main --night 1    # a night's number always gives the same deal

It needs a terminal of at least 76 by 20.

## Rules
- There are 24 cards in seven piles, one of which starts empty. A card's two numbers add up to 9.
  The one underneath is shown in parentheses.
- A *run* counts down by one to the exposed end of a pile. Each turn you move a run, or the end of
  one. It flips as a block, so 7 6 5 lands as 4 3 2.
- It lands on the next number up, here a 5, or on any empty pile. So two piles fit when their
  exposed numbers add up to 10.
- After each move, every exposed face warms by one step, and every hidden face cools by one: cold,
  cool, mild, warm, too warm. Nothing can be laid on a face that's too warm, but it can be moved.
- A whole run, from 8 down to 1, drifts off. Clear all three and you're asleep.

| Key | What it does |
|-|-|
| `a` to `g` | Picks up a pile's run, and then lays it on another. Outlines show where it can land |
| `↑` `↓` | Holds more or fewer cards of the run |
| `Esc` | Puts them back |
| `u` | Undoes a turn, as far back as the deal |
| `h` | Looks ahead, picks up the run to move and says where to lay it |
| `n` | Deals the next night |
| `?` | Shows the rules |
| `q` | Quits |

A hint says that it found a win, that there's no way to win, or that it gave up looking.

## What's proved
- A move is allowed exactly when the rules allow it, so nothing is laid on a face that's too warm.
  A refused move changes no card and takes no turn.
- A turn does just what the rules say to every card. The run lands reversed and flipped, each card
  keeps its two numbers, each face warms or cools from its own warmth, and cards only leave as a
  whole run.
- Undoing a move restores the game exactly, with the warmth of every face.
- The game is judged stuck exactly when cards remain and no legal move does.
- A hint that claims a win holds moves that win from the current layout, and every deal has such a
  win. The search itself isn't proved: its moves are replayed and checked on every call.

## What's only tested
- That the search finds wins, and that it's right when it says there's none.
- That a deal has the right 24 cards.
- The keys, and that the screen shows the game and its messages faithfully.
