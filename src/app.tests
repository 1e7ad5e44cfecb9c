import ./samples { layout_of }

// Asks for a hint, takes it, and returns how many moves it promised.
fn follow_hint(edit app: App) -> Int {
  app.ask_for_hint()
  some(:hint(:win(moves))) = copy app.notice else panic("it found no win")
  app.choose(moves[0].to)
  moves.size
}

test "following the hints wins in as many moves as the first one said" {
  night = u32(each(1..=10))
  var app = App.new(night, deal.for_night(night))
  promised = follow_hint(edit app)
  for left in reverse 1..promised { expect follow_hint(edit app) == left }
  expect app.game.layout.status() == :asleep and app.game.turns_played() == promised
}

test "a hint looks again after an undo, or a move of your own" {
  var app = App.new(1, layout_of("8765 8765*"))
  expect follow_hint(edit app) == 1
  app.undo()
  app.ask_for_hint()
  app.choose(6)
  while app.game.layout.status() is :awake { _ = follow_hint(edit app) }
  expect app.game.layout.status() == :asleep
}

test "a new deal has the next night's cards, and the nights start again after the last" {
  (night, next) = each((u32(1), u32(2)), (4_294_967_295, 0))
  var app = App.new(night, deal.for_night(night))
  app.ask_for_new_deal()
  expect app.night == next and app.game.layout == deal.for_night(next)
  expect app.game.layout != deal.for_night(night)
}
