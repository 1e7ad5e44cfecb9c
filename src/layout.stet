// The piles on the bed, and the rules for moving runs between them.
part proofs/layout, proofs/order

import ./cards { Card }

pub const pile_count = 7

pub type PileIndex = Int where 0 <= it < pile_count

pub data Layout { piles: [List<Card>; pile_count], is_pillow_turned: Bool = false }

// Takes the top `count` cards of one pile, flips them as a block and lays them on a pile.
pub data Move { from: PileIndex, count: Size, to: PileIndex }

// Whether the cards land back on their own pile, which they may do once in a game.
pub fn Move.turns_pillow(self) -> Bool { @from == @to }

// Why a move isn't allowed. Those that depend on where it would land have the move.
pub type Refusal = pillow_used | not_a_run | wrong_number(Move) | too_warm(Move)

pub type Status = awake | stuck | asleep

// The rule for a move. A flipped run lands on its old top card, which now shows its other face.
pub spec fn is_legal(layout: Layout, move: Move) -> Bool {
  source = layout.piles[move.from]
  target = layout.piles[move.to]
  move.count >= 1
    and cards.ends_in_run(source, move.count)
    and if move.from == move.to {
      not layout.is_pillow_turned
    } else {
      target.size == 0
        or (target[target.size - 1].up.number == source[source.size - 1].down.number + 1
          and target[target.size - 1].up.warmth < 4)
    }
}

// Returns why the move isn't allowed, or none if it is.
pub fn Layout.refusal(self, move: Move) -> Refusal? {
  claim (result is none) == is_legal(self, move)

  if move.turns_pillow() and @is_pillow_turned { return :pillow_used }
  source = @piles[move.from]
  if not (1 <= move.count <= cards.run_length(source)) { return :not_a_run }
  if move.turns_pillow() { return none }
  top = @piles[move.to].last() else return none
  if top.up.number != source[source.size - 1].down.number + 1 { return :wrong_number(move) }
  if top.up.warmth == cards.too_warm { return :too_warm(move) }
  none
}

pub fn Layout.legal_moves(self) -> List<Move> {
  claim every move in result { is_legal(self, move) }
  claim every move: Move {
    if is_legal(self, move) { result.has(move) }
  }

  var moves = List<Move>()
  for from, source in @piles {
    for count in 1..=cards.run_length(source) {
      for to in 0..pile_count {
        invariant lists_moves_before(self, moves, from, count, to)

        move = Move { from, count, to }
        if @refusal(move) is none { moves.push(move) }
      }
    }
  }

  moves
}

// Whether `moves` has each legal move that's tried before this one.
spec fn lists_moves_before(layout: Layout, moves: [Move], from: Int, count: Int, to: Int) -> Bool {
  every move: Move {
    is_earlier = move.from < from
      or (move.from == from and (move.count < count or (move.count == count and move.to < to)))
    if is_earlier and is_legal(layout, move) { moves.has(move) }
  }
}

pub fn Layout.card_count(self) -> Int { @piles.sum(pile => pile.size) }

// Whether these are just the cards for some whole runs. Each adds up to 9, and a run takes two
// cards that have any one number: one that shows it, and one that hides it.
pub spec fn has_cards_for(layout: Layout, run_count: Int) -> Bool {
  layout.piles.sum(pile => pile.size) == 8 * run_count
    and every pile in layout.piles {
      every card in pile { cards.adds_up_to_nine(card) }
    }
    and every number in 1..=8 { count_with(layout, number) == 2 * run_count }
}

pub spec fn count_with(layout: Layout, number: Int) -> Int {
  layout.piles.sum(pile => cards.count_with(pile, number))
}

// Whether the cards that remain could all drift off.
pub spec fn has_whole_runs(layout: Layout) -> Bool {
  has_cards_for(layout, layout.piles.sum(pile => pile.size) / 8)
}

pub fn Layout.is_clear(self) -> Bool {
  claim result == every pile in @piles { pile.size == 0 }

  @piles.all(pile => pile.is_empty())
}

pub fn Layout.status(self) -> Status {
  claim (result is :asleep) == @is_clear()
  claim if result is :stuck {
    every move: Move { not is_legal(self, move) }
  }

  claim if result is :awake {
    any move: Move { is_legal(self, move) }
  }

  // Any top card can be turned with the pillow.
  prove every from, pile in @piles {
    if pile.size > 0 and not @is_pillow_turned { is_legal(self, Move { from, count: 1, to: from }) }
  }

  if @is_clear() { return :asleep }
  if @can_lay_a_run() or not @is_pillow_turned { :awake } else { :stuck }
}

// Whether there's a legal move other than turning the pillow.
pub fn Layout.can_lay_a_run(self) -> Bool {
  claim result == any move: Move { move.from != move.to and is_legal(self, move) }

  // A run lands on its top card, so it can go only where that card could go alone.
  for from in 0..pile_count {
    for to in 0..pile_count {
      if from != to and @refusal(Move { from, count: 1, to }) is none { return true }
    }
  }

  false
}

// Whether the layouts have the same pillow and the same piles, with the same warmth, in any order.
pub spec fn is_rearranged(a: Layout, b: Layout) -> Bool {
  a.is_pillow_turned == b.is_pillow_turned and is_permutation(a.piles, b.piles)
}

// The pile at `at` once the run has landed.
spec fn after_landing(layout: Layout, move: Move, at: PileIndex) -> [Card] {
  source = layout.piles[move.from]
  cut = (source.size - move.count).clamp(0, source.size)
  left = if at == move.from { source[..cut] } else { layout.piles[at][..] }
  if at != move.to { return left }
  left + source[cut..].reversed().map(card => Card { up: card.down, down: card.up })
}

// The same pile, without a whole run that the move completed.
spec fn after_drifting(layout: Layout, move: Move, at: PileIndex) -> [Card] {
  pile = after_landing(layout, move, at)
  if at == move.to { cards.without_whole_run(pile) } else { pile }
}

// Whether `after` is what the move makes of `before`, card for card and face for face.
pub spec fn is_after(before: Layout, move: Move, after: Layout) -> Bool {
  after.is_pillow_turned == (before.is_pillow_turned or move.from == move.to)
    and every at in 0..pile_count {
      cards.is_a_turn_later(after_drifting(before, move, at), after.piles[at])
    }
}

// Whether each pile has the cards that it had, the same way up, except that the top `count` of this
// one are reversed and flipped. It may also have lost a whole run.
spec fn is_flipped_in_place(before: Layout, from: PileIndex, count: Int, after: Layout) -> Bool {
  every at in 0..pile_count {
    (was, now) = (before.piles[at], after.piles[at])
    cut = was.size - if at == from { count } else { 0 }
    (now.size == was.size or (at == from and now.size == was.size - 8))
      and every depth, card in now {
        if depth < cut {
          card.up.number == was[depth].up.number and card.down.number == was[depth].down.number
        } else {
          mirrored = was[was.size - 1 - (depth - cut)]
          card.up.number == mirrored.down.number and card.down.number == mirrored.up.number
        }
      }
  }
}

// Plays one turn: the run moves, a whole run drifts off, and then every face warms or cools.
pub fn Layout.after(take self, move: Move) -> Layout {
  proved require is_legal(self, move)
  claim is_after(old self, move, result)

  // Nothing is laid on a face that's too warm.
  claim every at, pile in old @piles {
    if pile.last() is some(top) and top.up.warmth == cards.too_warm {
      result.piles[at].size <= pile.size
    }
  }

  // Nor does the pillow land on one, since a turn leaves no covered face too warm.
  claim every pile in result.piles {
    every at in 0..pile.size - 1 { pile[at].up.warmth < cards.too_warm }
  }

  // Turning the pillow flips just the cards that were taken, and moves none to another pile.
  claim if move.from == move.to { is_flipped_in_place(old self, move.from, move.count, result) }

  // Cards only leave as one whole run.
  claim (old self).card_count() - result.card_count() is 0 | 8

  // No card is lost, doubled or swapped for another.
  claim if has_whole_runs(old self) { has_whole_runs(result) } by {
    if has_whole_runs(old self) { turn_keeps_whole_runs(old self, move, result) }
  }

  var next = self
  next.land(move)
  cards.drift_off(edit next.piles[move.to])
  next.pass_turn()
  if move.turns_pillow() { next.is_pillow_turned = true }
  next
}

fn Layout.land(edit self, move: Move) {
  proved require move.count <= @piles[move.from].size
  claim every at in 0..pile_count { @piles[at] == after_landing(old self, move, at) }

  block = @piles[move.from].split_off(@piles[move.from].size - move.count)
  @piles[move.to].append(cards.flip_block(block))
}

fn Layout.pass_turn(edit self) {
  claim every at in 0..pile_count { cards.is_a_turn_later((old @piles)[at], @piles[at]) }

  for edit pile in @piles { cards.pass_turn(edit pile) }
}
