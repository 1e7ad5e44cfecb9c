import ./samples { layout_of, text_of, with_pillow_turned }

fn after(text: Str, from: PileIndex, count: Size, to: PileIndex) -> Text {
  start = layout_of(text)
  move = Move { from, count, to }
  if start.refusal(move) is some(refusal) { return "{refusal}" }
  text_of(start.after(move))
}

test "a run lands flipped, on a card that's one higher than its new bottom" {
  expect after("1765 25", 0, 3, 1) == "1 25432 - - - - -"
  expect after("1765 25", 0, 2, 1) == "17 2543 - - - - -"
}

test "an empty pile takes any run" { expect after("321", 0, 3, 6) == "- - - - - - 876" }

test "a move is refused with its reason" {
  expect with_pillow_turned("65").refusal(Move { from: 0, count: 1, to: 0 }) == :pillow_used
  expect after("75 5", 0, 2, each(0, 1)) == "not_a_run"
  expect after("5 5", 0, each(0, 2), each(0, 1)) == "not_a_run"
  expect after("- 5", 0, 1, each(0, 1)) == "not_a_run"
  move = Move { from: 0, count: 1, to: 1 }
  expect layout_of("5 6").refusal(move) == :wrong_number(move)
  expect layout_of("5 5*").refusal(move) == :too_warm(move)
}

test "a face that's too warm can still be moved, and lands cool side up" {
  expect after("5* 5", 0, 1, 1) == "- 54 - - - - -"
}

test "a whole run drifts off, and a run of seven doesn't" {
  expect after("38765 8765", 1, 4, 0) == "3 - - - - - -"
  expect after("3765 8765", 1, 4, 0) == "37654321 - - - - - -"
}

test "turning the pillow flips a run where it lies, whatever is under it" {
  expect after("7865 2", 0, 2, 0) == "7843 2 - - - - -"
  expect after("7865 2", 0, 1, 0) == "7864 2 - - - - -"
  expect after("321", 0, 3, 0) == "876 - - - - - -"
  expect after("388765432", 0, 7, 0) == "3 - - - - - -"
}

test "clearing the layout is sleep, and not being stuck" {
  expect layout_of("").status() == :asleep
}

test "warmth alone can leave you stuck" {
  expect with_pillow_turned("3* 7* 1 1 1 1 1").status() == :stuck
  expect with_pillow_turned("3* 7 1 1 1 1 1").status() == :awake
  expect with_pillow_turned("3* 7* 1 1 1 1 -").status() == :awake
}

test "you aren't stuck while you can turn the pillow" {
  start = layout_of("3* 7* 1 1 1 1 1")
  expect start.status() == :awake
  expect start.legal_moves() == List.filled_by(7, at => Move { from: at, count: 1, to: at })
}

test "every length of a run is a move of its own" {
  expect with_pillow_turned("87 3* 1 1 1 1 1").legal_moves() == [Move { from: 1, count: 1, to: 0 }]
  expect with_pillow_turned("87* 3 1 1 1 1 1").legal_moves()
    == [Move { from: 0, count: 1, to: 1 }, Move { from: 0, count: 2, to: 1 }]
}
