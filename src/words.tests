test "a search that gave up claims neither a win nor a loss" {
  expect advice(:unsure) == "No win in sight, but there may be one. Undo, and ask again."
}
