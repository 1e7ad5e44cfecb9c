fn pile_of(numbers: [Number]) -> List<Card> { numbers.map(number => Card.showing(number)) }

fn warmths(pile: [Card]) -> List<(Int, Int)> {
  pile.map(card => (Int(card.up.warmth), Int(card.down.warmth)))
}

test "a run counts down by one to the top of the pile" {
  expect run_length(pile_of([])) == 0
  expect run_length(pile_of([3])) == 1
  expect run_length(pile_of([2, 7, 6, 5])) == 3
  expect run_length(pile_of([7, 6, 4])) == 1
  expect run_length(pile_of([4, 5, 6])) == 1
  expect run_length(pile_of([5, 5])) == 1
}

test "a flipped run is reversed and shows its other faces" {
  expect flip_block(pile_of([7, 6, 5])) == pile_of([4, 3, 2])
}

test "flipping twice changes nothing" (block: List<Card>) {
  expect flip_block(flip_block(block)) == block
}

test "the exposed face warms until it's too warm" {
  var pile = pile_of([2, 7])
  for expected in [1, 2, 3, 4, 4] {
    pass_turn(edit pile)
    expect warmths(pile) == [(0, 0), (expected, 0)]
  }
}

test "a covered face and an underside cool, each from its own warmth" {
  card = Card { up: Face { number: 2, warmth: 1 }, down: Face { number: 7, warmth: 4 } }
  var pile: List<Card> = [card, card.flipped(), card]
  pass_turn(edit pile)
  expect warmths(pile) == [(0, 3), (3, 0), (2, 3)]
}
