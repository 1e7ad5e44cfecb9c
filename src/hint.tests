// Hints: first the search by itself, and then asking for hints and following them in a game.
import random
import extra/term_ui as ui
import ./app { App, Held }
import ./board
import ./player { dealt, down, escape, hinted_key, press, screen_after, text_after, type_in }
import ./samples { layout_of, with_pillow_turned }
import ./screens { Shown, notice_row, only_the_pillow, prompt_row }
import ./words

const gave_up = "No win in sight, but there may be one. Undo, and ask again."

test "it finds a win in one move" {
  expect look_ahead(layout_of("8765 8765")) is :win([Move { count: 4, .. }])
}

test "it finds a way around a face that's too warm" {
  start = layout_of("8765* 8765*")
  expect look_ahead(start) is :win(moves) and moves.size > 1 and replays_to_win(start, moves)
}

test "there's no win when you're stuck, or when the cards can't make a run" {
  expect look_ahead(with_pillow_turned("3* 7* 1 1 1 1 1")) == :no_win
  expect look_ahead(layout_of("5 5")) == :no_win
}

test "it turns the pillow only if there's no win without it" {
  expect look_ahead(layout_of("88765432")) is :win(moves)
    and moves.all(move => move.from != move.to)

  piles = "5563 318 8248 2645 7874 6228 3"
  expect look_ahead(with_pillow_turned(piles)) == :no_win
  expect look_ahead(layout_of(piles)) is :win(rescue)
    and rescue.count(move => move.from == move.to) == 1
}

test "a search that gives up claims nothing, and offers no move" {
  start = layout_of("1357 2468 8642 7531")
  outlook = look_ahead(start, each(0, 1, 20))
  expect outlook == :unsure and outlook.next_move() is none
}

test "a replay refuses moves that stop short or break a rule" {
  finish = Move { from: 0, count: 4, to: 1 }
  expect replays_to_win(layout_of("8765 8765"), [finish])
  expect not replays_to_win(layout_of("8765 8765"), [])
  expect not replays_to_win(layout_of("8765 8765*"), [finish])
  expect not replays_to_win(layout_of("8765 8765"), [finish, finish])
}

test "layouts that differ only in warmth, in the pillow or in where a pile ends are told apart" {
  var warm_underneath = layout_of("5")
  warm_underneath.piles[0][0].down.warmth = 1
  expect fingerprint(layout_of("5")) != fingerprint(warm_underneath)
  expect fingerprint(layout_of("5")) != fingerprint(layout_of("5*"))
  expect fingerprint(layout_of("5")) != fingerprint(with_pillow_turned("5"))
  expect fingerprint(layout_of("12 3")) != fingerprint(layout_of("1 23"))
  expect fingerprint(layout_of("12 3")) == fingerprint(layout_of("3 - 12"))
}

// Tries every layout that can be reached, with no shortcuts. Returns none if there are too many.
fn can_be_won(start: Layout) -> Bool? {
  var seen = Set.of([start]), waiting: List<Layout> = [start]
  while waiting.pop() is some(current) {
    if current.is_clear() { return true }
    if seen.size > 500 { return none }
    for move in current.legal_moves() {
      next = current.after(move)
      if seen.add(next) { waiting.push(next) }
    }
  }

  false
}

test "it says that there's no win only if a plain search agrees" {
  var rng = random.new(1), lost_count = 0

  // Few layouts are lost while there's a pillow to turn, unless every exposed face is too warm.
  (empty, coolest, fewest_lost) =
    each((with_pillow_turned(""), 2, 5), (layout_of(""), 2, 1), (layout_of(""), 4, 5))
  for _ in 0..60 {
    var numbers = List.filled_by(16, at => at % 8 + 1), start = copy empty
    rng.shuffle(edit numbers)
    for at, number in numbers { start.piles[at % 7].push(Card.showing(number)) }
    for edit pile in start.piles { pile[pile.size - 1].up.warmth = rng.between(coolest, 4) }

    is_lost = look_ahead(start, 500) is :no_win
    if can_be_won(start) is some(is_winnable) { expect is_lost == not is_winnable }
    if is_lost and start.status() is :awake {
      expect can_be_won(start) == false
      lost_count += 1
    }
  }

  expect lost_count >= fewest_lost
}

test "a hint picks up its run, and takes no turn" {
  shown = screen_after("8765 8765*", "h")
  expect shown.contains("Found a win in 1 move. Lay 4 cards from b on a.")
  expect shown.contains("[b]") and shown.contains("turn 0")
  expect screen_after("8765 8765*", "ha").contains("You're asleep")
}

test "asking again gives the same answer, and picks up the same cards" {
  var app = dealt(1)
  first = text_after(edit app, "h")
  expect first.lines()[notice_row] == "Found a win in 27 moves. Lay 1 card from e on b."
  _ = text_after(edit app, escape)
  expect text_after(edit app, "h") == first
    and first.contains("[e]")
    and first.contains("Holding 1 ")
}

test "a hint's cards and words outlast the rules, and keys that do nothing" {
  var app = dealt(1)
  hinted = press(edit app, "h")
  expect hinted.notice == "Found a win in 27 moves. Lay 1 card from e on b."
  expect press(edit app, "?x") == hinted and app.held == Held { from: 4, count: 1 }
  before = copy app
  var session = ui.Session.new(screens.smallest_window)
  expect screens.shown_on(type_in(edit session, edit app, "AUQ")) == hinted
  expect app == before and not session.has_quit()
  expect press(edit app, "b").title == "night 1 · turn 1 · 24 cards"
}

test "a hint goes away when the layout or the held cards change" {
  expect not screen_after("8765 8765*", each("hc", "h{down}", "hu", "h{escape}"))
    .contains("Found a win")
}

test "a lost game isn't called stuck while a move remains" {
  shown = screen_after("5 5", "h")
  expect shown.contains("no way to win") and not shown.contains("stuck")
}

test "there's no hint once the game has ended" {
  var app = App.new(1, each(layout_of(""), with_pillow_turned("3* 7* 1 1 1 1 1")))
  before = text_after(edit app, "")
  expect text_after(edit app, "h") == before
}

test "a hint that gave up names no move, puts any cards back and takes no turn" {
  var app = dealt(2910)
  before = text_after(edit app, "ce").lines()
  shown = text_after(edit app, each("h", "ah")).lines()
  expect shown[notice_row] == gave_up
    and shown[prompt_row] == "Press a pile's letter to pick up its run."
  expect app.held is none
    and shown[..notice_row] == before[..notice_row]
    and shown[0].contains("turn 1 ")
}

test "a search that gave up claims neither a win nor a loss" {
  var app = dealt(2910)
  _ = press(edit app, "ceh")
  expect app.notice == :hint(:unsure) and words.notice(app) == gave_up
}

test "a hint finds a win one undo back, and gives up again if the turn is played again" {
  var app = dealt(2910)
  first = text_after(edit app, "ceh")
  undone = text_after(edit app, "uh").lines()
  expect undone[0].contains("turn 0 ")
  expect undone[notice_row] == "Found a win in 31 moves. Lay 1 card from a on c."
  _ = text_after(edit app, escape)
  expect text_after(edit app, "ceh") == first and first.lines()[notice_row] == gave_up
}

test "undoing when a hint gives up leads to sleep, and not around in a circle" {
  var app = dealt(608)
  expect press(edit app, "a{down}ggedgh").notice == gave_up
  expect press(edit app, "uh").notice == "Found a win in 27 moves. Lay 1 card from b on e."
  for _ in 0..27 {
    hint = press(edit app, "h").notice
    _ = text_after(edit app, hinted_key(hint))
  }

  expect press(edit app, "").prompt == "You're asleep, after 29 turns. Good night."
}

test "the hints on the screen count down to sleep" {
  var app = App.new(1, layout_of("5563 3186 8248 2645 7874 6228"))
  (_, some(said)) =
    text_after(edit app, "h").cut_text("Found a win in ") else panic("it found no win")
  promised = said.cut(' ').0.to_int() else panic("it gave no number")
  for left in reverse 1..=promised {
    hint = press(edit app, "h").notice
    expect hint.starts_with("Found a win in {left} move")
    expect text_after(edit app, hinted_key(hint)).contains("You're asleep") == (left == 1)
  }
}

// Asks for a hint, takes it, and returns how many moves it promised.
fn follow_hint(edit app: App) -> Int {
  app.ask_for_hint()
  some(:hint(:win(moves))) = copy app.notice else panic("it found no win")
  if moves[0].turns_pillow() { app.turn_pillow() } else { app.choose(moves[0].to) }
  moves.size
}

test "following the hints wins in as many moves as the first one said" {
  night = u32(each(1..=10))
  var app = dealt(night)
  promised = follow_hint(edit app)
  for left in reverse 1..promised { expect follow_hint(edit app) == left }
  expect app.game.layout.status() == :asleep and app.game.turns_played() == promised
}

test "a hint looks again after an undo, or a move of your own" {
  var app = App.new(1, layout_of("8765 8765*"))
  expect follow_hint(edit app) == 1
  app.undo()
  app.ask_for_hint()
  app.choose(6)
  while app.game.layout.status() is :awake { _ = follow_hint(edit app) }
  expect app.game.layout.status() == :asleep
}

test "hints keep to an earlier win while it still wins, until the night is opened again" {
  var app = dealt(10)
  earlier = "Found a win in 29 moves. Lay 1 card from b on e."
  expect press(edit app, "e{down}bb{down}eh").notice == earlier
  undone = press(edit app, "uuh")
  expect undone.title == "night 10 · turn 0 · 24 cards" and undone.notice == earlier
  expect press(edit app, "l\rh").notice == "Found a win in 26 moves. Lay 1 card from b on e."
}

// Undoes while the player is stuck or a hint says to, and then follows the hints to their end.
// Returns the reason for each undo.
fn obey_hints(edit app: App) -> List<Text> {
  var reasons = List<Text>()
  loop {
    app.ask_for_hint()
    reasons.push(match app.notice {
      some(:hint(:win(_))) => break
      some(:hint(:no_win)) => "no win"
      some(:hint(:unsure)) => "gave up"
      else => app.game.layout.status().name
    })

    expect app.held is none and app.game.turns_played() > 0
    app.undo()
  }

  while follow_hint(edit app) > 1 {}
  reasons
}

test "after any opening, doing just what the hints say ends in sleep" {
  var rng = random.new(1), reasons = Set<Text>()
  for night in u32(1)..=20 {
    var app = dealt(night)
    for _ in 0..rng.between(1, 30) {
      moves = app.game.layout.legal_moves()
      _ = press(edit app, player.keys_for(app, rng.choice(moves) else break))
    }

    reasons.extend(obey_hints(edit app))
    expect app.game.layout.status() == :asleep
  }

  expect reasons.has("stuck") and reasons.has("no win")
}

// Random openings seldom make a hint give up.
test "doing what a hint that gave up says ends in sleep" {
  var app = dealt(2910)
  app.choose(2)
  app.choose(4)
  expect obey_hints(edit app) == ["gave up"] and app.game.layout.status() == :asleep
}

test "a hint says to turn the pillow when only that can win, and counts down to sleep" {
  var app = dealt(1)
  expect press(edit app, "bg")
    == Shown { title: "night 1 · turn 1 · 24 cards", prompt: only_the_pillow }
  expect press(edit app, "h").notice
    == "Found a win in 31 moves. Turn the pillow on 1 card of pile a, with t."
  for left in reverse 1..=31 {
    hint = press(edit app, "h").notice
    expect hint.starts_with("Found a win in {left} move")
    _ = press(edit app, hinted_key(hint))
  }

  expect press(edit app, "").prompt == "You're asleep, after 32 turns. Good night."
  expect app.diary.best(1) == 32
}

test "after an undo, a hint does without the pillow if it can, though its last win needed it" {
  (night, count, first_move) = each((u32(698), 29, "b on g"), (9, 27, "c on g"))
  var app = dealt(night)
  earlier = press(edit app, "baa{down}ggah").notice
  expect app.notice is some(:hint(:win(moves))) and moves.any(move => move.turns_pillow())
  if night == 9 { expect earlier.starts_with("Found a win in 28 moves.") }

  expect press(edit app, "uuh").notice
    == "Found a win in {count} moves. Lay 1 card from {first_move}."
  for left in reverse 1..=count {
    hint = press(edit app, "h").notice
    expect hint.starts_with("Found a win in {left} move") and not hint.contains("pillow")
    _ = press(edit app, hinted_key(hint))
  }

  expect press(edit app, "").prompt == "You're asleep, after {count + 1} turns. Good night."
}

test "a win that needs the pillow goes on counting down after a slip is undone" {
  var app = dealt(9)
  _ = press(edit app, "baa{down}gga")
  for left in reverse 1..=28 {
    hint = press(edit app, "h").notice
    expect hint.starts_with("Found a win in {left} move")
    hinted = app.held?.from
    for slip in app.game.layout.legal_moves() {
      if slip.from != hinted and not slip.turns_pillow() {
        _ = press(edit app, "{escape}{board.letter(slip.from)}{board.letter(slip.to)}u")
      }
    }

    expect press(edit app, "h").notice == hint
    _ = press(edit app, hinted_key(hint))
  }
}

test "a hint's answer doesn't outlast turning the pillow, or undoing that" {
  var app = dealt(1), never_asked = dealt(1)
  first = press(edit app, "bgh")
  second = press(edit app, "aeth")
  expect second == press(edit never_asked, "bgeth") and second.notice != first.notice
  expect press(edit app, "uh") == first
}

test "a hint says that there's no way to win only once it has tried the pillow" {
  (night, keys, said) = each(
    (u32(13), "bgh", "There's no way to win from here. Undo, and ask again."),
    (1732, "cgfah", "No win in sight, but there may be one. Undo, and ask again."),
  )

  var app = dealt(night)
  expect press(edit app, keys).notice == said and app.held is none
}
