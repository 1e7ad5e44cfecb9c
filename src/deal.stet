// Shuffles and deals. Each night has a number, which always gives the same deal.
import random
import ./cards { Card }
import ./hint
import ./layout { Layout }

pub type Night = u32

// The deck makes this many whole runs.
pub const run_count = 3

// One pile starts empty, so that there's always a first move.
const dealt_piles = layout.pile_count - 1

// The right 24 cards, all cold, in six piles of four, with the pillow still to turn.
pub spec fn is_a_deal(dealt: Layout) -> Bool {
  not dealt.is_pillow_turned and layout.has_cards_for(dealt, 3) and every at, pile in dealt.piles {
    pile.size == if at < 6 { 4 } else { 0 } and every card in pile { is_new(card) }
  }
}

spec fn is_new(card: Card) -> Bool {
  cards.adds_up_to_nine(card) and card.up.warmth == 0 and card.down.warmth == 0
}

// Shuffles again until the look-ahead finds a win. One that needs the pillow doesn't count, or
// nights would lose the cards that they had before there was one.
pub fn for_night(night: Night) -> Layout {
  claim is_a_deal(result)
  claim any moves: List<layout.Move> {
    hint.wins(result, moves) and every move in moves { move.from != move.to }
  }

  // A win isn't only there. The search that a hint makes will find it.
  claim hint.look_ahead(result) is :win(_)

  var rng = random.new(night)
  loop {
    dealt = shuffled(edit rng)
    if hint.look_ahead(dealt) is :win(moves) and not moves.any(move => move.turns_pillow()) {
      return dealt
    }
  }
}

fn shuffled(edit rng: random.Rng) -> Layout {
  claim is_a_deal(result)

  var deck = List.filled_by(run_count * cards.highest, at => Card.showing(at % cards.highest + 1))
  prove every number in 1..=8 { cards.count_with(deck, number) == 6 }
  rng.shuffle(edit deck)

  // Shuffling keeps the counts.
  prove every number in 1..=8 { cards.count_with(deck, number) == 6 }

  var dealt = Layout { piles: [List<Card>(); layout.pile_count] }
  for at, card in deck {
    invariant every to, pile in dealt.piles {
      pile.size == if to < 6 { (at + 5 - to) / 6 } else { 0 }
    }

    invariant dealt.piles.sum(pile => pile.size) == at
    invariant every pile in dealt.piles {
      every each in pile { is_new(each) }
    }

    invariant every number in 1..=8 {
      layout.count_with(dealt, number) == cards.count_with(deck[..at], number)
    }

    spec before = dealt
    dealt.piles[at % dealt_piles].push(if rng.below(2) == 0 { card } else { card.flipped() })
    prove every number in 1..=8 {
      layout.count_with(dealt, number)
        == layout.count_with(before, number) + cards.count_with([card], number)
    } by {
      layout.count_follows_pile(before, dealt, at % dealt_piles, number)
    }
  }

  dealt
}
