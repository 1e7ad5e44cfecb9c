import ./samples { game_of }

const two_runs = "8765 8765"

test "a night is kept once a turn is played on it, even if that's undone" {
  var diary = Diary.new()
  expect diary.night_to_resume() is none
  diary.note(7, game_of(two_runs, ""))
  expect diary.entries.is_empty() and diary.night_to_resume() == 7

  played = game_of(two_runs, "ac")
  diary.note(7, played)
  expect diary.moves_to_resume(7) == played.moves and diary.moves_to_resume(8).is_empty()
  diary.note(7, game_of(two_runs, ""))
  expect diary.entries.get(7) == Entry { moves: [], card_count: 8, best: none }
}

test "the nights are in the order that they were last on the screen" {
  var diary = Diary.new()
  for night in u32(1)..=4 { diary.note(night, game_of(two_runs, "ac")) }
  diary.note(2, game_of(two_runs, ""))
  diary.note(9, game_of(two_runs, ""))
  expect diary.entries.keys() == [1, 3, 4, 2] and diary.night_to_resume() == 9
}

test "a best is the fewest turns to sleep, whatever is played afterward" {
  var diary = Diary.new()
  games = ["ac", "ac ca ab", "ac", "ac ca ac ca ba", "ab", ""]
  bests: List<Size?> = [none, 3, 3, 3, 1, 1]
  for at, moves in games {
    diary.note(1, game_of(two_runs, moves))
    expect diary.best(1) == bests[at] and diary.best(2) is none
  }
}

test "a night that was left asleep isn't resumed" {
  (night, next) = each((u32(1), u32(2)), (4_294_967_295, 0))
  var diary = Diary.new()
  diary.note(night, game_of(two_runs, "ab"))
  expect diary.night_to_resume() == next and diary.moves_to_resume(night).is_empty()

  // Having a best isn't the same as being asleep.
  diary.note(night, game_of(two_runs, "ac"))
  expect diary.night_to_resume() == night and diary.moves_to_resume(night).size == 1
}
