// Shuffles and deals. Each night has a number, which always gives the same deal.
import random
import ./cards { Card }
import ./hint
import ./layout { Layout }

pub type Night = u32

// The deck makes this many whole runs.
pub const run_count = 3

// One pile starts empty, so that there's always a first move.
const dealt_piles = layout.pile_count - 1

// Shuffles again until the look-ahead finds a win.
pub fn for_night(night: Night) -> Layout {
  claim any moves: List<layout.Move> { hint.wins(result, moves) }

  var rng = random.new(night)
  loop {
    dealt = shuffled(edit rng)
    if hint.look_ahead(dealt) is :win(_) { return dealt }
  }
}

fn shuffled(edit rng: random.Rng) -> Layout {
  var deck = List.filled_by(run_count * cards.highest, at => Card.showing(at % cards.highest + 1))
  rng.shuffle(edit deck)

  var dealt = Layout { piles: [List<Card>(); layout.pile_count] }
  for at, card in deck {
    dealt.piles[at % dealt_piles].push(if rng.below(2) == 0 { card } else { card.flipped() })
  }

  dealt
}
