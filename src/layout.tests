import ./samples { layout_of, text_of }

fn after(text: Str, from: PileIndex, count: Size, to: PileIndex) -> Text {
  start = layout_of(text)
  move = Move { from, count, to }
  if start.refusal(move) is some(refusal) { return "{refusal}" }
  text_of(start.after(move))
}

test "a run lands flipped, on a card that's one higher than its new bottom" {
  expect after("1765 25", 0, 3, 1) == "1 25432 - - - - -"
  expect after("1765 25", 0, 2, 1) == "17 2543 - - - - -"
}

test "an empty pile takes any run" { expect after("321", 0, 3, 6) == "- - - - - - 876" }

test "a move is refused with its reason" {
  expect after("65", 0, 1, 0) == "same_pile"
  expect after("75 5", 0, 2, 1) == "not_a_run"
  expect after("5 5", 0, each(0, 2), 1) == "not_a_run"
  expect after("- 5", 0, 1, 1) == "not_a_run"
  expect after("5 6", 0, 1, 1) == "wrong_number"
  expect after("5 5*", 0, 1, 1) == "too_warm"
}

test "a face that's too warm can still be moved, and lands cool side up" {
  expect after("5* 5", 0, 1, 1) == "- 54 - - - - -"
}

test "a whole run drifts off, and a run of seven doesn't" {
  expect after("38765 8765", 1, 4, 0) == "3 - - - - - -"
  expect after("3765 8765", 1, 4, 0) == "37654321 - - - - - -"
}

test "clearing the layout is sleep, and not being stuck" {
  expect layout_of("").status() == :asleep
}

test "warmth alone can leave you stuck" {
  expect layout_of("3* 7* 1 1 1 1 1").status() == :stuck
  expect layout_of("3* 7 1 1 1 1 1").status() == :awake
  expect layout_of("3* 7* 1 1 1 1 -").status() == :awake
}

test "every length of a run is a move of its own" {
  expect layout_of("87 3* 1 1 1 1 1").legal_moves() == [Move { from: 1, count: 1, to: 0 }]
  expect layout_of("87* 3 1 1 1 1 1").legal_moves()
    == [Move { from: 0, count: 1, to: 1 }, Move { from: 0, count: 2, to: 1 }]
}
