import random
import ./samples { layout_of }

// Asks for a hint, takes it, and returns how many moves it promised.
fn follow_hint(edit app: App) -> Int {
  app.ask_for_hint()
  some(:hint(:win(moves))) = copy app.notice else panic("it found no win")
  app.choose(moves[0].to)
  moves.size
}

test "following the hints wins in as many moves as the first one said" {
  night = u32(each(1..=10))
  var app = App.new(night, deal.for_night(night))
  promised = follow_hint(edit app)
  for left in reverse 1..promised { expect follow_hint(edit app) == left }
  expect app.game.layout.status() == :asleep and app.game.turns_played() == promised
}

test "a hint looks again after an undo, or a move of your own" {
  var app = App.new(1, layout_of("8765 8765*"))
  expect follow_hint(edit app) == 1
  app.undo()
  app.ask_for_hint()
  app.choose(6)
  while app.game.layout.status() is :awake { _ = follow_hint(edit app) }
  expect app.game.layout.status() == :asleep
}

// Undoes while the player is stuck or a hint says to, and then follows the hints to their end.
// Returns the reason for each undo.
fn obey_hints(edit app: App) -> List<Text> {
  var reasons = List<Text>()
  loop {
    app.ask_for_hint()
    reasons.push(match app.notice {
      some(:hint(:win(_))) => break
      some(:hint(:no_win)) => "no win"
      some(:hint(:unsure)) => "gave up"
      else => app.game.layout.status().name
    })

    expect app.held is none and app.game.turns_played() > 0
    app.undo()
  }

  while follow_hint(edit app) > 1 {}
  reasons
}

test "after any opening, doing just what the hints say ends in sleep" {
  var rng = random.new(1), reasons = Set<Text>()
  for night in u32(1)..=20 {
    var app = App.new(night, deal.for_night(night))
    for _ in 0..rng.between(1, 30) {
      moves = app.game.layout.legal_moves()
      app.lay(rng.choice(moves) else break)
    }

    reasons.extend(obey_hints(edit app))
    expect app.game.layout.status() == :asleep
  }

  expect reasons.has("stuck") and reasons.has("no win")
}

// Random openings seldom make a hint give up.
test "doing what a hint that gave up says ends in sleep" {
  var app = App.new(2910, deal.for_night(2910))
  app.choose(2)
  app.choose(4)
  expect obey_hints(edit app) == ["gave up"] and app.game.layout.status() == :asleep
}

test "a new deal has the next night's cards, and the nights start again after the last" {
  (night, next) = each((u32(1), u32(2)), (4_294_967_295, 0))
  var app = App.new(night, deal.for_night(night))
  app.ask_for_new_deal()
  expect app.night == next and app.game.layout == deal.for_night(next)
  expect app.game.layout != deal.for_night(night)
}
