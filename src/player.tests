// Helpers that play the game by its keys, with no terminal.
import extra/term_ui as ui
import extra/tui { Frame }
import ./app { App }
import ./board { letter }
import ./cards
import ./deal { Night }
import ./diary { Diary }
import ./layout { Move }
import ./samples { layout_of }
import ./screens { Shown, pile_on, shown_on, smallest_window }
import ./view

// What a terminal sends for these keys.
pub const up = "\x1b[A"
pub const down = "\x1b[B"
pub const escape = "\x1b"

// What a terminal that marks pastes sends for this one.
pub fn pasted(text: Str) -> Text { "\x1b[200~{text}\x1b[201~" }

// A hint picks its cards up, so one more key plays its move. Its words end with that key and a full
// stop, as in "Lay 1 card from e on b." and "Turn the pillow on 1 card of pile a, with t."
pub fn hinted_key(hint: Str) -> Text { hint.last_bytes(2)[..1] }

// The keys that play this move, with empty hands.
pub fn keys_for(app: App, move: Move) -> Text {
  spare = cards.run_length(app.game.layout.piles[move.from]) - move.count
  last_key = if move.to == move.from { 't' } else { letter(move.to) }
  "{letter(move.from)}{down.repeat(spare)}{last_key}"
}

// A night at its deal, with a new diary.
pub fn dealt(night: Night) -> App { App.opened(night, Diary.new()) }

// Types the keys in a session that a test keeps, and returns the screen.
pub fn type_in(edit session: ui.Session, edit app: App, keys: Str) -> Frame {
  session.send_keys(keys, uses_alt: false)
  session.render((edit provider) => with ui.View = edit provider { view.show(edit app) })
}

pub fn frame_after(edit app: App, keys: Str, size: (Int, Int) = smallest_window) -> Frame {
  var session = ui.Session.new(size)
  type_in(edit session, edit app, keys)
}

// Types the keys, and returns all of the screen's text.
pub fn text_after(edit app: App, keys: Str, size: (Int, Int) = smallest_window) -> Text {
  frame_after(edit app, keys, size).text()
}

// The same, in a new game with these piles.
pub fn screen_after(piles: Str, keys: Str) -> Text {
  var app = App.new(1, layout_of(piles))
  text_after(edit app, keys)
}

// Types the keys, and returns what the title and the two messages then say.
pub fn press(edit app: App, keys: Str) -> Shown { shown_on(frame_after(edit app, keys)) }

// The rows of one pile, after these keys are typed in a new game with these piles.
pub fn pile_after(piles: Str, keys: Str, pile: Int) -> Text {
  var app = App.new(1, layout_of(piles))
  pile_on(frame_after(edit app, keys), pile)
}
