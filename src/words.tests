test "a search that gave up claims neither a win nor a loss" {
  expect advice(:unsure(Move { from: 0, count: 2, to: 6 }))
    == "No win in sight, but there may be one. Try 2 cards from a on g."
}
