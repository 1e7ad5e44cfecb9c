// What the game says to the player. Each of these fits on one row, but for the rules and the sky.
import ./app { App }
import ./board { letter }
import ./cards
import ./diary { Diary, Entry, Trouble }
import ./hint { Outlook }
import ./layout { Layout, Move, Refusal }

pub const title = "The Cool Side Patience"

pub const game_key_bar = "a-g pile   u undo   h hint   n new deal   l diary   ? rules   q quit"
pub const diary_key_bar = "↑↓ mark   0-9 number   Backspace erase   Enter open   Esc back   q quit"
pub const rules_key_bar = "Press q to quit, or another key to play."

// These two are all that a window shows while it's too small.
pub fn size_needed(columns: Int, rows: Int) -> Text { "Needs {columns}x{rows}." }
pub const enlarge_window = "Enlarge the window, or q to quit."

pub fn progress(app: App) -> Text {
  shown = standing(app.night, app.game.turns_played(), app.game.layout.card_count())
  if app.trouble is none { shown } else { "{shown} · not saved" }
}

fn standing(night: Int, turn: Int, card_count: Int) -> Text {
  "night {night} · turn {turn} · {card_count} cards"
}

pub fn diary_heading(kept: Diary) -> Text {
  nights = if kept.entries.size == 1 { "1 night" } else { "{kept.entries.size} nights" }
  "{nights}, {kept.entries.count((_, entry) => entry.best is not none)} slept"
}

pub fn diary_row(night: Int, entry: Entry) -> Text {
  shown = standing(night, entry.moves.size, entry.card_count)
  if entry.best is some(best) { "{shown} · best {best}" } else { shown }
}

// A number that's too long for the row shows its end, where it's being typed.
pub fn typed_night(digits: Str) -> Text {
  if digits.is_empty() { return "Choose a night, or type its number." }
  label = "Open night: "
  room = board.width - label.size
  if digits.size <= room { "{label}{digits}" } else { "{label}…{digits.last_bytes(room - 1)}" }
}

pub const no_such_night = "There's no such night."

pub fn not_saving(trouble: Trouble) -> Text {
  "The diary is {trouble.reason}, so nothing is being saved."
}

// What came of the last key.
pub fn notice(app: App) -> Text {
  // The words are held to the layout itself, and not only to the outlook that they report.
  claim if result.starts_with("Found a win") { not hint.is_lost(app.game.layout) }
  claim if result.starts_with("There's no way to win") { hint.is_lost(app.game.layout) }
  claim result.starts_with("Found a win") == (app.notice is some(:hint(:win(_))))
  claim result.starts_with("There's no way to win") == (app.notice is some(:hint(:no_win)))

  // A hint that found no win sends the player back.
  claim if app.notice is some(:hint(:no_win | :unsure)) { result.ends_with("Undo, and ask again.") }

  match (app.notice else return "") {
    :empty_pile => "There's nothing there to pick up."
    :refused(reason) => refusal(app.game.layout, reason)
    :drifted_off => "A whole run drifts off. Your eyes grow heavy."
    :turned_pillow => "You turn the pillow over."
    :empty_hands => "Pick up some cards first."
    :undone => "You roll back over."
    :nothing_to_undo => "There's nothing to undo."
    :hint(outlook) => advice(outlook)
    :confirm_next_night => "Press n again to give up this deal, or Esc to keep it."
    :welcome_back => "Welcome back."
    :not_saving(trouble) => not_saving(trouble)
  }
}

fn advice(outlook: Outlook) -> Text {
  claim result.starts_with("There's no way to win") == (outlook is :no_win)

  match outlook {
    :win(moves) => "Found a win in {moves.size.with_noun("move", "moves")}. {instruction(moves[0])}"
    :no_win => "There's no way to win from here. Undo, and ask again."
    :unsure => "No win in sight, but there may be one. Undo, and ask again."
  }
}

fn instruction(move: Move) -> Text {
  run = move.count.with_noun("card", "cards")
  if move.turns_pillow() {
    return "Turn the pillow on {run} of pile {letter(move.from)}, with t."
  }

  "Lay {run} from {letter(move.from)} on {letter(move.to)}."
}

fn refusal(current: Layout, reason: Refusal) -> Text {
  match reason {
    :pillow_used => "You've already turned the pillow tonight."
    :not_a_run => "Those cards don't count down by one."
    :too_warm(move) => "Pile {letter(move.to)} is too warm to lay anything on."
    :wrong_number(move) => "Not on {letter(move.to)}. {what_it_needs(current, move)}"
  }
}

fn what_it_needs(current: Layout, move: Move) -> Text {
  top = current.piles[move.from].last() else panic("a run has a top card")
  landing = top.down.number
  place = if landing == cards.highest {
    "an empty pile"
  } else {
    "the number {landing + 1}, or an empty pile"
  }

  "The {top.up.number} flips to {landing}, which needs {place}."
}

// What the player can do now.
pub fn prompt(app: App) -> Text {
  spec shown = app.game.layout
  claim result.starts_with("You're asleep") == shown.is_clear()
  claim result.starts_with("You're stuck")
    == (not shown.is_clear() and every move: Move { not layout.is_legal(shown, move) })

  // With empty hands, it asks for a run only if one can be laid, and otherwise for the pillow.
  spec can_lay = any move: Move { move.from != move.to and layout.is_legal(shown, move) }
  claim result.starts_with("Press a pile's letter") == (app.held is none and can_lay)
  claim result.starts_with("No run can be laid")
    == (app.held is none and not can_lay and not shown.is_clear() and not shown.is_pillow_turned)

  // So that advice can always be taken.
  claim if result.starts_with("No run can be laid") {
    any move: Move { move.from == move.to and layout.is_legal(shown, move) }
  }

  match app.game.layout.status() {
    :asleep =>
      "You're asleep, after {app.game.turns_played().with_noun("turn", "turns")}. Good night."
    :stuck => "You're stuck, with no legal move left. Press u to undo, or n for a new deal."
    :awake => match app.held {
      none if app.game.layout.can_lay_a_run() => "Press a pile's letter to pick up its run."
      none => "No run can be laid. Pick one up and turn it with t, or press u to undo."
      some(held) =>
        "Holding {held.count.with_noun("card", "cards")}. {keys_for_held(app.game.layout)}"
    }
  }
}

fn keys_for_held(current: Layout) -> Str {
  if current.is_pillow_turned {
    "Letter to lay, ↑↓ for more or fewer, Esc to put back."
  } else {
    "Letter to lay, t to turn, ↑↓ more/fewer, Esc to put back."
  }
}

pub const rules = """
  Clear the bed to fall asleep. A whole run, from 8 down to 1, drifts off.

  FACES   A card's two numbers add up to 9. Its underside is in parentheses.
  MOVES   Pick up a run that counts down by one, or the end of one. It flips
          as a block, so 7 6 5 lands as 4 3 2. It goes on the next number
          up, here a 5, or on any empty pile.
          A shortcut: two piles fit if their exposed numbers add up to 10.
  PILLOW  Once a night, t flips the cards in hand where they lie, whatever
          is under them, so 6 5 becomes 4 3. It takes a turn, like any move.
  WARMTH  Each turn, exposed faces warm by one step and hidden faces cool.
              cold ─    cool ▂    mild ▄    warm ▆    too warm █
          Nothing can be laid on a face that's too warm, but you can still
          move it, and so turn it to its cool side.

  KEYS    a-g  pick up from a pile, then lay on another   u  undo   l  diary
          ↑ ↓  hold more or fewer cards                   h  hint   t  pillow
          Esc  put them back                              n  new deal
  """

pub const night_sky = """
      ·          *                   ·            *
          ▄▄█▀▀            ·                ·
   *     ███                             Z
         ███           *             z            ·
          ▀▀█▄▄                   z
     ·               ╭───────────╮           *
                     │   ‿   ‿   │
            *        │     o     │       ·
                     ╰───────────╯
  """
