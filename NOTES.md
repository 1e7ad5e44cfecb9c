# Notes

## Open questions
SPEC.md is a short brief, so these were decided here. README.md gives the resulting rules.

- **How does the layout get cleared?** A whole run from 8 down to 1 leaves it.
- **Which numbers share a card?** Two that add up to 9, so that a flipped run still descends. With
  unrelated numbers, trial games were full of dead ends that a player couldn't see coming.
- **Can a card that's too warm be moved?** Yes. The spec only says that nothing can be laid on it,
  and flipping it is how you reach its cool side.

## Rules that must always hold
1. Each card keeps the same two numbers, and no card is lost or doubled.
2. A run that I move lands in reverse order, showing its other faces.
3. Each face has its own warmth. It warms each turn that it's exposed and cools each turn that it's
   hidden, and nothing is ever laid on a face that's too warm.
4. Undo puts everything back exactly, including the warmth of every face.
5. I'm told that I'm stuck only when no legal move remains.
6. A hint claims a win only after finding one.
7. Every deal can be won.
