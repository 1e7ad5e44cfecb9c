import random
import ./samples { game_of, layout_of }

// Asks for a hint, takes it, and returns how many moves it promised.
fn follow_hint(edit app: App) -> Int {
  app.ask_for_hint()
  some(:hint(:win(moves))) = copy app.notice else panic("it found no win")
  if moves[0].turns_pillow() { app.turn_pillow() } else { app.choose(moves[0].to) }
  moves.size
}

test "following the hints wins in as many moves as the first one said" {
  night = u32(each(1..=10))
  var app = App.new(night, deal.for_night(night))
  promised = follow_hint(edit app)
  for left in reverse 1..promised { expect follow_hint(edit app) == left }
  expect app.game.layout.status() == :asleep and app.game.turns_played() == promised
}

test "a hint looks again after an undo, or a move of your own" {
  var app = App.new(1, layout_of("8765 8765*"))
  expect follow_hint(edit app) == 1
  app.undo()
  app.ask_for_hint()
  app.choose(6)
  while app.game.layout.status() is :awake { _ = follow_hint(edit app) }
  expect app.game.layout.status() == :asleep
}

// Undoes while the player is stuck or a hint says to, and then follows the hints to their end.
// Returns the reason for each undo.
fn obey_hints(edit app: App) -> List<Text> {
  var reasons = List<Text>()
  loop {
    app.ask_for_hint()
    reasons.push(match app.notice {
      some(:hint(:win(_))) => break
      some(:hint(:no_win)) => "no win"
      some(:hint(:unsure)) => "gave up"
      else => app.game.layout.status().name
    })

    expect app.held is none and app.game.turns_played() > 0
    app.undo()
  }

  while follow_hint(edit app) > 1 {}
  reasons
}

test "after any opening, doing just what the hints say ends in sleep" {
  var rng = random.new(1), reasons = Set<Text>()
  for night in u32(1)..=20 {
    var app = App.new(night, deal.for_night(night))
    for _ in 0..rng.between(1, 30) {
      moves = app.game.layout.legal_moves()
      app.lay(rng.choice(moves) else break)
    }

    reasons.extend(obey_hints(edit app))
    expect app.game.layout.status() == :asleep
  }

  expect reasons.has("stuck") and reasons.has("no win")
}

// Random openings seldom make a hint give up.
test "doing what a hint that gave up says ends in sleep" {
  var app = App.new(2910, deal.for_night(2910))
  app.choose(2)
  app.choose(4)
  expect obey_hints(edit app) == ["gave up"] and app.game.layout.status() == :asleep
}

test "a new deal has the next night's cards, and the nights start again after the last" {
  (night, next) = each((u32(1), u32(2)), (4_294_967_295, 0))
  var app = App.new(night, deal.for_night(night))
  app.ask_for_new_deal()
  expect app.night == next and app.game.layout == deal.for_night(next)
  expect app.game.layout != deal.for_night(night)
}

// Opens a night with a new diary, and plays these piles.
fn played(night: Night, piles: Str) -> App {
  var app = App.opened(night, Diary.new())
  for letter in piles.bytes { app.choose(letter - 'a') }
  app
}

test "a night reopens as it was left, with empty hands and no hint, and undoes to its deal" {
  var app = played(2, "agbg")
  app.ask_for_hint()
  left = copy app.game
  app.open(1)
  expect app.notice is none and app.game == Game.new(deal.for_night(1))
  app.ask_for_new_deal()
  expect app.game == left and app.held is none and app.notice == :welcome_back
  expect app.answer is none and app.plan.is_empty()
  for _ in 0..left.turns_played() { app.undo() }
  app.open(2)
  expect app.notice is none and app.game == Game.new(deal.for_night(2))
}

test "a night that was left asleep opens at its deal, and keeps its best" {
  var app = played(1, "")
  _ = obey_hints(edit app)
  app.open(1)
  expect app.notice is none and app.game == Game.new(deal.for_night(1))
  expect app.diary.best(1) == 27
}

test "without saving, nights open at their deal" {
  var app = played(2, "ag")
  app.open(1)
  app.stop_saving(:out_of_reach)
  app.ask_for_new_deal()
  expect app.game == Game.new(deal.for_night(2)) and app.trouble == :out_of_reach
}

test "when saving stops, a game goes on, unless it was only just being opened" {
  var app = played(1, "ag"), reopened = App.opened(1, app.diary)
  app.stop_saving(:out_of_reach)
  reopened.stop_saving(:out_of_reach)
  expect app.game.turns_played() == 1 and reopened.game == Game.new(deal.for_night(1))
}

test "a diary is damaged if a night's moves can't be played from its deal" {
  var kept = Diary.new()
  kept.note(1, game_of("8765 8765", "ac"))
  app = App.opened(1, kept)
  expect app.trouble == :damaged and app.notice == :not_saving(:damaged)
  expect app.game == Game.new(deal.for_night(1))
}
