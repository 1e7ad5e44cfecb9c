// Lemmas about counting the cards in a layout.
part of layout

// If only one pile changes, a count changes by as much as that pile's does.
pub proof fn count_follows_pile(before: Layout, after: Layout, at: PileIndex, number: Int) {
  require every other in 0..pile_count { other == at or after.piles[other] == before.piles[other] }
  claim count_with(after, number) - count_with(before, number)
    == cards.count_with(after.piles[at], number) - cards.count_with(before.piles[at], number)
}

// Moving, flipping and warming keep every count, and a whole run takes two from each.
proof fn turn_keeps_whole_runs(before: Layout, move: Move, after: Layout) {
  require is_legal(before, move), has_whole_runs(before)
  require is_after(before, move, after)

  claim has_whole_runs(after)

  landed = after_landing(before, move, move.to)
  runs_gone = if cards.ends_in_run(landed, 8) { 1 } else { 0 }
  prove every at in 0..pile_count {
    every card in after_landing(before, move, at) { cards.adds_up_to_nine(card) }
  }

  prove after.piles.sum(pile => pile.size) == before.piles.sum(pile => pile.size) - 8 * runs_gone
  prove every number in 1..=8 {
    count_with(after, number) == count_with(before, number) - 2 * runs_gone
  } by {
    prove every at in 0..pile_count {
      cards.count_with(after.piles[at], number)
        == cards.count_with(after_drifting(before, move, at), number)
    }

    landing_keeps_count(before, move, number)
    drifting_takes_two(landed, number)
    count_follows_two_piles(before, after, move.from, move.to, number)
  }
}

proof fn count_follows_two_piles(
  before: Layout,
  after: Layout,
  a: PileIndex,
  b: PileIndex,
  number: Int,
) {
  require every at in 0..pile_count {
    at == a
      or at == b
      or cards.count_with(after.piles[at], number) == cards.count_with(before.piles[at], number)
  }

  claim count_with(after, number) - count_with(before, number)
    == cards.count_with(after.piles[a], number)
      - cards.count_with(before.piles[a], number)
      + if a == b {
        0
      } else {
        cards.count_with(after.piles[b], number) - cards.count_with(before.piles[b], number)
      }
}

proof fn landing_keeps_count(before: Layout, move: Move, number: Int) {
  require is_legal(before, move)
  claim cards.count_with(after_landing(before, move, move.from), number)
      + cards.count_with(after_landing(before, move, move.to), number)
    == cards.count_with(before.piles[move.from], number)
      + cards.count_with(before.piles[move.to], number)

  // The cards that land are the ones that were lifted, the other way up.
  source = before.piles[move.from]
  lifted = source[source.size - move.count..]
  flipping_keeps_count(lifted, number)
}

proof fn flipping_keeps_count(block: [Card], number: Int) {
  claim cards.count_with(
    block.reversed().map(card => Card { up: card.down, down: card.up }),
    number,
  ) == cards.count_with(block, number)
}

proof fn drifting_takes_two(pile: [Card], number: Int) {
  require 1 <= number <= 8, every card in pile { cards.adds_up_to_nine(card) }
  claim cards.count_with(cards.without_whole_run(pile), number)
    == cards.count_with(pile, number) - if cards.ends_in_run(pile, 8) { 2 } else { 0 }
}
