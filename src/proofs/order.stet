// The order of the piles makes no difference to the game.
part of layout

// Whether `move` in `a` and `twin` in `b` take the same cards between piles that are alike.
pub spec fn are_twins(a: Layout, move: Move, b: Layout, twin: Move) -> Bool {
  (twin.from == twin.to) == (move.from == move.to)
    and twin.count == move.count
    and b.piles[twin.from] == a.piles[move.from]
    and b.piles[twin.to] == a.piles[move.to]
}

pub proof fn legal_move_has_a_twin(a: Layout, move: Move, b: Layout) {
  require is_rearranged(a, b), is_legal(a, move)
  claim any twin: Move { are_twins(a, move, b, twin) and is_legal(b, twin) }

  (source, target) = (a.piles[move.from], a.piles[move.to])
  if b.piles[..].find(source) is some(from) {
    // Even if the two piles are alike, `b` has two of them as well.
    prove any to in 0..pile_count {
      (to == from) == (move.to == move.from) and b.piles[to] == target
    }

    prove every to in 0..pile_count {
      if (to == from) == (move.to == move.from) and b.piles[to] == target {
        are_twins(a, move, b, Move { from, count: move.count, to })
          and is_legal(b, Move { from, count: move.count, to })
      }
    }
  }
}

pub proof fn twins_end_alike(
  a: Layout,
  move: Move,
  next_a: Layout,
  b: Layout,
  twin: Move,
  next_b: Layout,
) {
  require is_rearranged(a, b), is_legal(a, move), are_twins(a, move, b, twin)
  require is_after(a, move, next_a), is_after(b, twin, next_b)
  claim is_rearranged(next_a, next_b)

  (source, target) = (after_drifting(a, move, move.from), after_drifting(a, move, move.to))
  lifted_a = a.piles[..].with_item_at(move.from, source)
  lifted_b = b.piles[..].with_item_at(twin.from, source)

  // Both turns replace two piles with the same two, and then age every pile.
  turn_replaces_two_piles(a, move, next_a)
  turn_replaces_two_piles(b, twin, next_b)
  permutation_map(
    lifted_a.with_item_at(move.to, target),
    lifted_b.with_item_at(twin.to, target),
    pile => aged(pile),
  )
}

proof fn turn_replaces_two_piles(before: Layout, move: Move, after: Layout) {
  require is_after(before, move, after)
  claim after.piles[..]
    == before.piles[..]
      .with_item_at(move.from, after_drifting(before, move, move.from))
      .with_item_at(move.to, after_drifting(before, move, move.to))
      .map(pile => aged(pile))

  prove every at in 0..pile_count { after.piles[at] == aged(after_drifting(before, move, at)) }
}

spec fn aged(pile: [Card]) -> [Card] {
  range_list(0, pile.size).map(at => aged_card(pile[at], at == pile.size - 1))
}

spec fn aged_card(card: Card, is_on_top: Bool) -> Card {
  Card {
    up: cards.Face {
      ..card.up,
      warmth: (card.up.warmth + if is_on_top { 1 } else { -1 }).clamp(0, 4),
    },
    down: cards.Face { ..card.down, warmth: max(card.down.warmth - 1, 0) },
  }
}
