// Lemmas about the search.
part of hint

// Reads a fingerprint back, as far as each pile's bytes.
spec fn is_fingerprint_of(key: [u8], current: Layout) -> Bool {
  is_permutation(key.parts(0), current.piles.map(pile => pile_bytes(pile)))
}

spec fn pile_bytes(pile: [Card]) -> [u8] {
  claim result.size == 2 * pile.size and not result.has(0)
  claim every at, card in pile {
    result[2 * at] == face_byte(card.up) and result[2 * at + 1] == face_byte(card.down)
  }

  top = pile.last() else return []
  pile_bytes(pile[..pile.size - 1]) + [face_byte(top.up), face_byte(top.down)]
}

spec fn face_byte(face: cards.Face) -> u8 { u8(face.number * 16 + face.warmth) }

proof fn joined_piles_are_a_fingerprint(current: Layout, unsorted: [[u8]], sorted: [[u8]]) {
  require unsorted.size == layout.pile_count, is_permutation(sorted, unsorted)
  require every at, pile in current.piles { unsorted[at] == pile.flat_map(card_bytes) }
  claim is_fingerprint_of(sorted.join([0]), current)

  prove every at, pile in current.piles { unsorted[at] == pile_bytes(pile) } by {
    flat_map_gives_pile_bytes(pile)
  }

  prove unsorted == current.piles.map(pile => pile_bytes(pile))

  split_undoes_join(sorted)
}

proof fn flat_map_gives_pile_bytes(pile: [Card]) {
  claim pile.flat_map(card_bytes) == pile_bytes(pile)

  if pile.size > 0 { flat_map_gives_pile_bytes(pile[..pile.size - 1]) }
}

proof fn split_undoes_join(pieces: [[u8]]) {
  require pieces.size > 0, every piece in pieces { not piece.has(0) }
  claim pieces.join([0]).parts(0) == pieces

  if pieces.size > 1 { split_undoes_join(pieces[..pieces.size - 1]) }
  parts_join(pieces[..pieces.size - 1].join([0]), 0, pieces[pieces.size - 1])
}

proof fn bytes_tell_piles_apart(a: [Card], b: [Card]) {
  require pile_bytes(a) == pile_bytes(b)
  claim a == b

  prove every at in 0..a.size {
    face_byte(a[at].up) == face_byte(b[at].up) and face_byte(a[at].down) == face_byte(b[at].down)
  }
}

proof fn bytes_keep_count(piles: [List<Card>], pile: List<Card>) {
  claim piles.map(each => pile_bytes(each)).count_of(pile_bytes(pile)) == piles.count_of(pile)

  if piles.last() is some(last) {
    bytes_keep_count(piles[..piles.size - 1], pile)
    if pile_bytes(last) == pile_bytes(pile) { bytes_tell_piles_apart(last, pile) }
  }
}

// The search skips a layout only if it has seen one with the same piles.
pub proof fn fingerprints_tell_layouts_apart(key: [u8], a: Layout, b: Layout) {
  require is_fingerprint_of(key, a), is_fingerprint_of(key, b)
  claim layout.is_rearranged(a, b)

  prove every pile in a.piles[..] + b.piles[..] {
    a.piles.count_of(pile) == b.piles.count_of(pile)
  } by {
    bytes_keep_count(a.piles, pile)
    bytes_keep_count(b.piles, pile)
    permutation_count_of(key.parts(0), a.piles.map(each => pile_bytes(each)), pile_bytes(pile))
    permutation_count_of(key.parts(0), b.piles.map(each => pile_bytes(each)), pile_bytes(pile))
  }
}
