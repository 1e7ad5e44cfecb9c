import ./player { hinted_key, press }
import ./samples { game_of }

test "the next night has its own cards, and the nights start again after the last" {
  (night, next) = each((u32(1), u32(2)), (4_294_967_295, 0))
  var app = App.new(night, deal.for_night(night))
  app.ask_for_next_night()
  expect app.night == next and app.game.layout == deal.for_night(next)
  expect app.game.layout != deal.for_night(night)
}

// Opens a night with a new diary, and plays these piles.
fn played(night: Night, piles: Str) -> App {
  var app = App.opened(night, Diary.new())
  for letter in piles.bytes { app.choose(letter - 'a') }
  app
}

test "a night reopens as it was left, with empty hands and no hint, and undoes to its deal" {
  var app = played(2, "agbg")
  app.ask_for_hint()
  left = copy app.game
  app.open(1)
  expect app.notice is none and app.game == Game.new(deal.for_night(1))
  app.ask_for_next_night()
  expect app.game == left and app.held is none and app.notice == :welcome_back
  expect app.hints.answer is none and app.hints.plan.is_empty()
  for _ in 0..left.turns_played() { app.undo() }
  app.open(2)
  expect app.notice is none and app.game == Game.new(deal.for_night(2))
}

test "a night that was left asleep opens at its deal, and keeps its best" {
  var app = played(1, "")
  for _ in 0..27 {
    key = hinted_key(press(edit app, "h").notice)
    _ = press(edit app, key)
  }

  expect app.game.layout.is_clear()
  app.open(1)
  expect app.notice is none and app.game == Game.new(deal.for_night(1))
  expect app.diary.best(1) == 27
}

test "without saving, nights open at their deal" {
  var app = played(2, "ag")
  app.open(1)
  app.stop_saving(:out_of_reach)
  app.ask_for_next_night()
  expect app.game == Game.new(deal.for_night(2)) and app.trouble == :out_of_reach
}

test "when saving stops, a game goes on, unless it was only just being opened" {
  var app = played(1, "ag"), reopened = App.opened(1, app.diary)
  app.stop_saving(:out_of_reach)
  reopened.stop_saving(:out_of_reach, is_opening: true)
  expect app.game.turns_played() == 1 and reopened.game == Game.new(deal.for_night(1))
}

test "a diary is damaged if a night's moves can't be played from its deal" {
  var kept = Diary.new()
  kept.note(1, game_of("8765 8765", "ac"))
  app = App.opened(1, kept)
  expect app.trouble == :damaged and app.notice == :not_saving(:damaged)
  expect app.game == Game.new(deal.for_night(1))
}
