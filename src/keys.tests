// Whole games, played by their keys, against a model of the keys in README.md and NOTES.md. The
// model takes the turns themselves from Layout, where they're proved.
import random
import extra/term_ui as ui
import extra/tui { Frame }
import ./app { App, Held }
import ./cards
import ./deal
import ./layout { Layout, Move }
import ./player { down, escape, type_in, up }
import ./samples { layout_of }
import ./screens { board_row, notice_row, picture_of, picture_on, prompt_row, smallest_window }

const letters = "abcdefg"
const asks_again = "Press n again"

type Model {
  night: u32 = 1,
  layouts: List<Layout>,  // From the deal to now.
  held: Held? = none,
  notice: Text = "",  // How the message about the last key begins, if there is one.
  is_reading_rules: Bool = false,
  is_saving: Bool,
  pillow_turn: Int? = none,  // The turn on which the pillow was turned.
}

fn Model.now(self) -> Layout { @layouts[@layouts.size - 1] }
fn Model.has_ended(self) -> Bool { @now().legal_moves().is_empty() }

// Only a search knows what a hint will say, so the model reads that from the screen.
fn Model.press(edit self, key: Str, shown: Frame) {
  if replace(edit @is_reading_rules, false) { return }
  match key {
    "?" => @is_reading_rules = true
    "u" => {
      (@held, @notice) = (none, if @layouts.size > 1 { "You roll" } else { "There's nothing to" })
      if @pillow_turn == @layouts.size - 1 { @pillow_turn = none }
      if @layouts.size > 1 { _ = @layouts.pop() }
    }
    "t" => if not @now().is_clear() { @turn_pillow() }
    "n" => if @is_saving or @layouts.size == 1 or @now().is_clear() or @notice == asks_again {
      self = Model {
        night: @night + 1,
        layouts: [deal.for_night(@night + 1)],
        is_saving: @is_saving,
      }
    } else {
      (@held, @notice) = (none, asks_again)
    }
    "h" => if not @has_ended() { @read_hint(shown.text().lines()[notice_row]) }
    else => @handle_cards(key)
  }
}

fn Model.handle_cards(edit self, key: Str) {
  if key == escape { (@held, @notice) = (none, "") }
  if letters.find(key[0]) is some(pile) { @choose(pile) }
  if (key == up or key == down) and @held is some(hand) {
    count = if key == up { hand.count + 1 } else { hand.count - 1 }
    if 1 <= count <= cards.run_length(@now().piles[hand.from]) {
      (@held, @notice) = (Held { from: hand.from, count }, "")
    }
  }
}

fn Model.choose(edit self, pile: Int) {
  now = @now()
  hand = @held else {
    count = cards.run_length(now.piles[pile])
    (@held, @notice) = if count > 0 {
      (Held { from: pile, count }, "")
    } else {
      (none, "There's nothing there")
    }

    return
  }

  move = Move { from: hand.from, count: hand.count, to: pile }
  match now.refusal(move) {
    _ if pile == hand.from => (@held, @notice) = (none, "")
    some(:too_warm(_)) => @notice = "Pile {Char(letters[pile])} is too warm"
    some(:wrong_number(_)) => @notice = "Not on {Char(letters[pile])}."
    some(:not_a_run | :pillow_used) => panic("only a run can be held, and it goes to another pile")
    none => @play(move, "")
  }
}

fn Model.turn_pillow(edit self) {
  if @pillow_turn is not none {
    @notice = "You've already turned the pillow tonight."
  } else if @held is some(hand) {
    @pillow_turn = @layouts.size
    @play(Move { from: hand.from, count: hand.count, to: hand.from }, "You turn the pillow over.")
  } else {
    @notice = "Pick up some cards first."
  }
}

fn Model.play(edit self, move: Move, notice: Str) {
  now = @now()
  expect now.refusal(move) is none
  @layouts.push(now.after(move))
  has_drifted = @now().card_count() < now.card_count()
  (@held, @notice) = (none, if has_drifted { "A whole run drifts off" } else { notice })
}

// A hint that found a win has to name a legal move and pick up its cards. Any other has to send the
// player back, with empty hands.
fn Model.read_hint(edit self, said: Str) {
  if not said.starts_with("Found a win") {
    expect said == "There's no way to win from here. Undo, and ask again."
      or said == "No win in sight, but there may be one. Undo, and ask again."
    (@held, @notice) = (none, said)
    return
  }

  (count, from, to) = match said.words().list()[6..] {
    ["Lay", number, _, "from", source, "on", target] if source[0] != target[0] =>
      (number, source, target)
    ["Turn", "the", "pillow", "on", number, _, "of", "pile", pile, "with", "t."] =>
      (number, pile, pile)
    else => panic("it says {said}")
  }

  move = Move {
    from: from[0] - 'a',
    count: count.to_int() else panic("it says {said}"),
    to: to[0] - 'a',
  }

  expect @now().refusal(move) is none
  (@held, @notice) = (Held { from: move.from, count: move.count }, said)
}

fn Model.prompt(self) -> Text {
  if @now().is_clear() { return "You're asleep, after {@layouts.size - 1} turn" }
  if @has_ended() { return "You're stuck" }
  if @held is some(hand) { return "Holding {hand.count} card" }
  can_lay = @now().legal_moves().any(move => move.to != move.from)
  if can_lay { "Press a pile's letter" } else { "No run can be laid" }
}

fn Model.check(self, shown: Frame) {
  (lines, now) = (shown.text().lines(), @now())
  card_count = now.piles.flat_map(pile => pile).size
  ending = if @is_saving { "" } else { " · not saved" }
  expect lines[0].ends_with(
    " night {@night} · turn {@layouts.size - 1} · {card_count} cards{ending}"
  )
  expect lines[board_row].starts_with("Clear the bed") == @is_reading_rules
  if @is_reading_rules { return }

  expect lines[notice_row].starts_with(@notice)
    and lines[notice_row].is_blank() == @notice.is_empty()
  expect lines[prompt_row].starts_with(@prompt())
  expect lines[prompt_row].contains(" t ")
    == (@prompt().starts_with("Holding") and @pillow_turn is none)
  if card_count > 0 { expect picture_on(shown) == picture_of(now, @held) }
}

// Random keys seldom make a move, so most of these lead toward one.
fn Model.next_key(self, edit rng: random.Rng) -> Text {
  if rng.below(40) == 0 or (@notice == asks_again and rng.below(3) == 0) { return "n" }
  moves = @now().legal_moves().filter(move => @held is none or @held?.from == move.from)
  if rng.below(3) > 0 and rng.choice(moves) is some(move) {
    if @held is not none and move.to == move.from { return "t" }
    return "{Char(letters[if @held is none { move.from } else { move.to }])}"
  }

  keys: List<Text> = [
    "a",
    "b",
    "c",
    "d",
    "e",
    "f",
    "g",
    "t",
    "u",
    "h",
    "?",
    "x",
    up,
    down,
    down,
    escape,
  ]
  keys[rng.below(keys.size)]
}

test "after every key, the screen shows what the model says" {
  set_time_limit(120s)  // Each hint and each deal is a search.
  var rng = random.new(1), reached = Set<Text>()
  starts = [
    "8765 8765",
    "8765* 21 65* 87",
    "3 7* 1 1 1 1 1",
    "3876543 28 8765* 8765 7 5",
    "1118 8765432",
    "3 7* 7*",
  ]
  for round in 0..48 {
    start = layout_of(starts[round % starts.size])
    var app = App.new(1, start), model = Model { layouts: [start], is_saving: round >= 36 }
    if not model.is_saving {
      app.stop_saving(:damaged)
      model.notice = "The diary is damaged"
    }

    var session = ui.Session.new(smallest_window)
    for _ in 0..40 {
      key = model.next_key(edit rng)
      shown = type_in(edit session, edit app, key)
      model.press(key, shown)
      expect app.game.layout == model.now()
      model.check(shown)
      reached.extend([model.notice, model.prompt(), "night {model.night}"])
    }
  }

  // The games get as far as each kind of message.
  wanted = [
    "You're stuck",
    "No run can be laid",
    "You're asleep",
    "A whole run",
    "You turn",
    "You've already",
    "Pick up some",
    "You roll",
    "There's nothing to",
    "There's nothing there",
    "Pile",
    "Not on",
    "Found a win",
    "There's no way",
    "No win in sight",
    asks_again,
    "night 3",
  ]

  expect wanted.filter(start => not reached.any(said => said.starts_with(start))) == []
}
