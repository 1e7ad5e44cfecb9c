// Lemmas about the search.
part of hint

// Reads a fingerprint back, as far as each pile's bytes.
spec fn is_fingerprint_of(key: Fingerprint, current: Layout) -> Bool {
  opaque
  key.is_pillow_turned == current.is_pillow_turned
    and is_permutation(key.piles.parts(0), current.piles.map(pile => pile_bytes(pile)))
}

spec fn pile_bytes(pile: [Card]) -> [u8] {
  claim result.size == 2 * pile.size and not result.has(0)
  claim every at, card in pile {
    result[2 * at] == face_byte(card.up) and result[2 * at + 1] == face_byte(card.down)
  }

  top = pile.last() else return []
  pile_bytes(pile[..pile.size - 1]) + [face_byte(top.up), face_byte(top.down)]
}

spec fn face_byte(face: cards.Face) -> u8 { u8(face.number * 16 + face.warmth) }

proof fn joined_piles_are_a_fingerprint(current: Layout, unsorted: [[u8]], sorted: [[u8]]) {
  require unsorted.size == layout.pile_count, is_permutation(sorted, unsorted)
  require every at, pile in current.piles { unsorted[at] == pile.flat_map(card_bytes) }
  claim is_permutation(sorted.join([0]).parts(0), current.piles.map(pile => pile_bytes(pile)))

  prove every at, pile in current.piles { unsorted[at] == pile_bytes(pile) } by {
    flat_map_gives_pile_bytes(pile)
  }

  prove unsorted == current.piles.map(pile => pile_bytes(pile))
}

proof fn flat_map_gives_pile_bytes(pile: [Card]) {
  claim pile.flat_map(card_bytes) == pile_bytes(pile)

  if pile.size > 0 { flat_map_gives_pile_bytes(pile[..pile.size - 1]) }
}

proof fn bytes_tell_piles_apart(a: [Card], b: [Card]) {
  require pile_bytes(a) == pile_bytes(b)
  claim a == b
}

proof fn bytes_keep_count(piles: [List<Card>], pile: List<Card>) {
  claim piles.map(each => pile_bytes(each)).count_of(pile_bytes(pile)) == piles.count_of(pile)

  if piles.last() is some(last) {
    bytes_keep_count(piles[..piles.size - 1], pile)
    if pile_bytes(last) == pile_bytes(pile) { bytes_tell_piles_apart(last, pile) }
  }
}

// The search skips a layout only if it has seen one with the same piles.
proof fn fingerprints_tell_layouts_apart(key: Fingerprint, a: Layout, b: Layout) {
  require is_fingerprint_of(key, a), is_fingerprint_of(key, b)
  claim layout.is_rearranged(a, b)

  prove every pile in a.piles[..] + b.piles[..] {
    a.piles.count_of(pile) == b.piles.count_of(pile)
  } by {
    bytes_keep_count(a.piles, pile)  // A pile comes as often as its bytes do in the key.
    bytes_keep_count(b.piles, pile)  // That's true of both layouts.
  }
}

spec fn none_is_clear(nodes: [Node]) -> Bool {
  every node in nodes { not node.layout.is_clear() }
}

spec fn none_turns_pillow(nodes: [Node]) -> Bool {
  every node in nodes {
    if node.origin is some((_, move)) { move.from != move.to }
  }
}

spec fn are_fingerprints(seen: Set<Fingerprint>, nodes: [Node]) -> Bool {
  every key in seen {
    any node in nodes { is_fingerprint_of(key, node.layout) }
  }
}

spec fn is_waiting(waiting: [(Int, Size)], at: Int) -> Bool {
  any entry in waiting { entry.1 == at }
}

// Whether some node has the same piles as this layout.
spec fn is_reached(nodes: [Node], current: Layout) -> Bool {
  opaque
  any node in nodes { layout.is_rearranged(current, node.layout) }
}

spec fn leads_to_a_node(nodes: [Node], current: Layout, move: Move) -> Bool {
  opaque
  layout.is_legal(current, move)
    and current.after(move) returns _
    and is_reached(nodes, current.after(move))
}

spec fn is_tried(move: Move, avoids_pillow: Bool) -> Bool {
  move.from != move.to or not avoids_pillow
}

// Whether every legal move that the search tries has been followed from this layout.
spec fn is_explored(nodes: [Node], current: Layout, avoids_pillow: Bool) -> Bool {
  opaque
  every move: Move {
    if layout.is_legal(current, move) and is_tried(move, avoids_pillow) {
      leads_to_a_node(nodes, current, move)
    }
  }
}

// If every move from a node leads to a node, and none is clear, no moves can ever reach a clear
// layout.
proof fn no_node_wins(nodes: [Node], current: Layout, moves: [Move], avoids_pillow: Bool) {
  require none_is_clear(nodes),
    every node in nodes { is_explored(nodes, node.layout, avoids_pillow) }
  require is_reached(nodes, current), not (avoids_pillow and turns_pillow(moves))
  claim not wins(current, moves)
  decreases moves.size

  if moves.first() is some(first)
      and layout.is_legal(current, first)
      and current.after(first) returns _ {
    prove every node in nodes {
      if layout.is_rearranged(current, node.layout) { is_reached(nodes, current.after(first)) }
    } by {
      move_stays_among_nodes(nodes, current, first, node.layout, avoids_pillow)
    }

    no_node_wins(nodes, current.after(first), moves[1..], avoids_pillow)
  }
}

// The search followed the moves of a layout with the same piles, and that does for this one too.
proof fn move_stays_among_nodes(
  nodes: [Node],
  current: Layout,
  move: Move,
  alike: Layout,
  avoids_pillow: Bool,
) {
  require layout.is_rearranged(current, alike), is_explored(nodes, alike, avoids_pillow)
  require layout.is_legal(current, move), current.after(move) returns _
  require is_tried(move, avoids_pillow)
  claim is_reached(nodes, current.after(move))

  layout.legal_move_has_a_twin(current, move, alike)
  prove every twin: Move {
    if layout.are_twins(current, move, alike, twin) and layout.is_legal(alike, twin) {
      is_reached(nodes, current.after(move))
    }
  } by {
    prove leads_to_a_node(nodes, alike, twin)
    layout.twins_end_alike(current, move, current.after(move), alike, twin, alike.after(twin))
    prove every node in nodes {
      if layout.is_rearranged(alike.after(twin), node.layout) {
        layout.is_rearranged(current.after(move), node.layout)
      }
    }
  }
}

proof fn seen_is_reached(seen: Set<Fingerprint>, nodes: [Node], key: Fingerprint, current: Layout) {
  require are_fingerprints(seen, nodes), seen.has(key), is_fingerprint_of(key, current)
  claim is_reached(nodes, current)

  prove every node in nodes {
    if is_fingerprint_of(key, node.layout) { layout.is_rearranged(current, node.layout) }
  } by {
    fingerprints_tell_layouts_apart(key, current, node.layout)
  }
}

// What was reached stays reached when a node is added.
proof fn adding_keeps_nodes(before: [Node], nodes: [Node], avoids_pillow: Bool) {
  require nodes.size == before.size + 1, before.is_prefix_of(nodes)
  claim is_reached(nodes, nodes[before.size].layout)
  claim every node in before {
    every move: Move {
      if leads_to_a_node(before, node.layout, move) { leads_to_a_node(nodes, node.layout, move) }
    }
  }

  claim every node in before {
    if is_explored(before, node.layout, avoids_pillow) {
      is_explored(nodes, node.layout, avoids_pillow)
    }
  }
}

pub proof fn no_win_turns_pillow_again(start: Layout, moves: [Move]) {
  claim if start.is_pillow_turned and wins(start, moves) { not turns_pillow(moves) }
  decreases moves.size

  if moves.first() is some(first) and start.is_pillow_turned and wins(start, moves) {
    no_win_turns_pillow_again(start.after(first), moves[1..])
  }
}

// A layout is lost if a search with the pillow finds no win, or one without it once it's turned.
proof fn no_win_means_lost(start: Layout) {
  claim if has_no_win(start, avoids_pillow: start.is_pillow_turned) { is_lost(start) }

  prove every moves: List<Move> {
    if has_no_win(start, avoids_pillow: start.is_pillow_turned) { not wins(start, moves) }
  } by {
    no_win_turns_pillow_again(start, moves)
  }
}

// A win without the pillow after this move would have been one before it.
pub proof fn pillow_stays_turned_or_needed(start: Layout, move: Move) {
  require layout.is_legal(start, move), start.after(move) returns _
  claim if is_pillow_turned_or_needed(start) { is_pillow_turned_or_needed(start.after(move)) }

  prove every line: Line {
    if needs_pillow(start) and move.from != move.to and wins(start.after(move), line.moves) {
      turns_pillow(line.moves)
    }
  } by {
    spec longer = Line { moves: [move] + line.moves }
    prove wins(start, longer.moves)
  }
}
