// Looks ahead for a way to clear a layout.
part proofs/hint

import ./cards { Card }
import ./layout { Layout, Move }

pub type Outlook =
  | win(List<Move>)  // These moves clear the layout.
  | no_win           // Every layout that can be reached was tried.
  | unsure           // The search gave up, so it knows of no move that's safe.

pub fn Outlook.next_move(self) -> Move? {
  if self is :win(moves) { moves.first() } else { none }
}

// How many layouts a search may keep. A hint runs between two keys, so it has to be quick.
pub const usual_budget = 30_000

// Whether each move is legal in its turn, and the last one leaves no cards. A turn that runs out of
// memory doesn't return, and so isn't part of a win.
pub spec fn wins(start: Layout, moves: [Move]) -> Bool {
  first = moves.first() else return start.is_clear()
  layout.is_legal(start, first)
    and start.after(first) returns _
    and wins(start.after(first), moves[1..])
}

// Whether no moves at all, however many, win from here.
pub spec fn is_lost(start: Layout) -> Bool {
  every moves: List<Move> { not wins(start, moves) }
}

pub spec fn turns_pillow(moves: [Move]) -> Bool {
  any move in moves { move.from == move.to }
}

// Unlike a list in code, this has no limit on its size, so a proof can put one more move before it.
pub spec data Line { moves: List<Move> }

// Whether no moves at all win from here without turning the pillow.
pub spec fn needs_pillow(start: Layout) -> Bool {
  every line: Line {
    if wins(start, line.moves) { turns_pillow(line.moves) }
  }
}

pub spec fn is_pillow_turned_or_needed(start: Layout) -> Bool {
  start.is_pillow_turned or needs_pillow(start)
}

// Plays the moves by the game's own rules, to see whether they win.
pub fn replays_to_win(start: Layout, moves: [Move]) -> Bool {
  claim result == wins(start, moves)

  var current = start
  for at, move in moves {
    // What has been played so far is legal, so only the rest can decide it.
    invariant wins(start, moves) == wins(current, moves[at..])

    if current.refusal(move) is not none { return false }
    current = current.after(move)
  }

  current.is_clear()
}

// Looks for a win without the pillow, and tries the pillow only if there's no such win.
pub fn look_ahead(start: Layout, budget: Size = usual_budget) -> Outlook {
  claim if result is :win(moves) { wins(start, moves) }
  claim if result is :no_win { is_lost(start) }
  claim if result is :win(moves) and turns_pillow(moves) { needs_pillow(start) }

  var outlook = search(start, budget, avoids_pillow: true)

  // If the pillow has been turned, that search has already tried every legal move.
  if outlook is :no_win and not start.is_pillow_turned {
    outlook = search(start, budget, avoids_pillow: false)
  }

  if outlook is :win(moves) and not replays_to_win(start, moves) {
    panic("the search's moves don't win")
  }

  proof no_win_means_lost(start)
  outlook
}

// A layout that the search has reached, with the node and the move that led to it.
type Node { layout: Layout, turns: Size, origin: (Size, Move)? }

// Whether the first node is `start`, and each other is a legal move on from an earlier one.
spec fn grows_from(start: Layout, nodes: [Node]) -> Bool {
  nodes.size > 0 and nodes[0].layout == start and every at, node in nodes {
    match node.origin {
      none => at == 0
      some((parent, move)) => parent < at
        and layout.is_legal(nodes[parent].layout, move)
        and nodes[parent].layout.after(move) returns _
        and nodes[parent].layout.after(move) == node.layout
    }
  }
}

// Whether no moves at all win from here, leaving out those that turn the pillow if it's avoided.
spec fn has_no_win(start: Layout, avoids_pillow: Bool) -> Bool {
  every line: Line {
    if not (avoids_pillow and turns_pillow(line.moves)) { not wins(start, line.moves) }
  }
}

// A best-first search, so its wins are short but may not be the shortest.
fn search(start: Layout, budget: Size, avoids_pillow: Bool) -> Outlook {
  claim if result is :win(moves) { wins(start, moves) }
  claim if result is :win(moves) and avoids_pillow { not turns_pillow(moves) }
  claim if result is :no_win { has_no_win(start, avoids_pillow) }

  if start.is_clear() { return :win([]) }
  var nodes: List<Node> = [Node { layout: start, turns: 0, origin: none }]
  var seen = Set.of([fingerprint(start)]), waiting = Heap<(Int, Size)>()
  waiting.push((0, 0), (a, b) => a < b)

  while waiting.pop((a, b) => a < b) is some((_, at)) {
    // Once nothing is waiting, every move from a node leads to a node, so no moves can win.
    invariant grows_from(start, nodes) and none_is_clear(nodes) and are_fingerprints(seen, nodes)
    invariant if avoids_pillow { none_turns_pillow(nodes) }
    invariant every i, node in nodes {
      is_waiting(waiting.items(), i) or is_explored(nodes, node.layout, avoids_pillow)
    }

    if nodes.size > budget { return :unsure }
    (current, turns) = (nodes[at].layout, nodes[at].turns + 1)
    moves = current.legal_moves()
    for tried, move in moves {
      invariant grows_from(start, nodes) and at < nodes.size and nodes[at].layout == current
      invariant none_is_clear(nodes) and are_fingerprints(seen, nodes)
      invariant if avoids_pillow { none_turns_pillow(nodes) }
      invariant every i, node in nodes {
        i == at or is_waiting(waiting.items(), i) or is_explored(nodes, node.layout, avoids_pillow)
      }

      invariant every earlier in moves[..tried] {
        if is_tried(earlier, avoids_pillow) { leads_to_a_node(nodes, current, earlier) }
      }

      if avoids_pillow and move.turns_pillow() { continue }
      next = current.after(move)
      key = fingerprint(next)
      prove if seen.has(key) { is_reached(nodes, next) } by {
        seen_is_reached(seen, nodes, key, next)
      }

      if not seen.add(key) { continue }
      spec before = nodes
      is_won = next.is_clear()
      waiting.push((untidiness(next) * 3 + turns, nodes.size), (a, b) => a < b)
      nodes.push(Node { layout: next, turns, origin: (at, move) })
      proof adding_keeps_nodes(before, nodes, avoids_pillow)
      if is_won { return :win(moves_to(nodes, nodes.size - 1)) }
    }
  }

  prove every line: Line {
    if not (avoids_pillow and turns_pillow(line.moves)) { not wins(start, line.moves) }
  } by {
    no_node_wins(nodes, start, line.moves, avoids_pillow)
  }

  :no_win
}

fn moves_to(nodes: [Node], end: Size) -> List<Move> {
  proved require end < nodes.size and grows_from(nodes[0].layout, nodes)
  claim if nodes[end].layout.is_clear() { wins(nodes[0].layout, result) }
  claim if none_turns_pillow(nodes) { not turns_pillow(result) }

  var moves = List<Move>(), at = end
  while nodes[at].origin is some((parent, move)) {
    invariant if nodes[end].layout.is_clear() { wins(nodes[at].layout, moves.reversed()) }
    invariant if none_turns_pillow(nodes) { not turns_pillow(moves) }

    moves.push(move)
    at = parent
  }

  moves.reversed()
}

// Guesses how far a layout is from clear. A card counts for more if it isn't where a whole run
// would have it.
fn untidiness(current: Layout) -> Int {
  var total = 0
  for pile in current.piles {
    if not pile.is_empty() { total += 1 }
    for at, card in pile {
      wanted = if at == 0 { cards.highest } else { pile[at - 1].up.number - 1 }
      total += if card.up.number == wanted { 1 } else { 4 }
    }
  }

  total
}

data Fingerprint { piles: List<u8>, is_pillow_turned: Bool }

// Equal for two layouts only if they have the same pillow and the same piles, with the same warmth,
// in any order.
fn fingerprint(current: Layout) -> Fingerprint {
  claim is_fingerprint_of(result, current)

  var piles = current.piles.map(pile => pile.flat_map(card_bytes))
  spec unsorted = piles
  piles.sort()
  proof joined_piles_are_a_fingerprint(current, unsorted, piles)
  Fingerprint { piles: piles.join([0]), is_pillow_turned: current.is_pillow_turned }
}

// Neither byte is 0, which separates the piles.
fn card_bytes(card: Card) -> List<u8> {
  [u8(card.up.number * 16 + card.up.warmth), u8(card.down.number * 16 + card.down.warmth)]
}
