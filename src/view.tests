// What the keys do in a game, and what its messages and its page of rules say.
import ./player { dealt, down, escape, pile_after, screen_after, text_after, up }
import ./samples { layout_of }
import ./screens { key_bar_row, notice_row, prompt_row }

test "two letters move a run, and its warm face ends up underneath" {
  expect pile_after("65* 5", "ab", 1) == "b|╭ 5 ─(4)─╮|╭ 4 ─(5)▆╮|╭ 3 ▂(6)─╮|│  cool  │|╰────────╯"
}

test "the arrows choose how much of the run to hold" {
  expect screen_after("1765", "a{down}").contains("Holding 2 cards")
  expect screen_after("1765", "a{down}{down}{down}").contains("Holding 1 card.")
  expect screen_after("1765", "a{down}{up}{up}").contains("Holding 3 cards")
  expect pile_after("1765", "a{down}b", 0).contains("╭ 7 ▂(2)─╮|│")
}

test "putting a run back takes no turn" {
  expect screen_after("765", each("aa", "a{escape}")) == screen_after("765", "")
}

test "a refusal says why" {
  expect screen_after("3 7*", "ab").contains("Pile b is too warm")
  expect screen_after("3 4", "ab")
    .contains("The 3 flips to 6, which needs the number 7, or an empty pile.")
  expect screen_after("1 4", "ab").contains("The 1 flips to 8, which needs an empty pile.")
  expect screen_after("3", "b").contains("nothing there")
}

test "undo puts the screen back" {
  expect screen_after("65* 5", "abbcuu{escape}") == screen_after("65* 5", "")
  expect screen_after("65* 5", "u").contains("nothing to undo")
}

test "each u takes back one turn" {
  expect screen_after("65* 5", "abbccdu{escape}") == screen_after("65* 5", "abbc")
  expect screen_after("65* 5", "abbccduu{escape}") == screen_after("65* 5", "ab")
  expect screen_after("65* 5", "abbccdu").contains("turn 2")
}

test "it says when you're stuck or asleep" {
  expect screen_after("3* 7* 1 1 1 1 8", "gt").contains("You're stuck")
  expect not screen_after("3* 7 1 1 1 1 8", "gt").contains("stuck")
  expect not screen_after("3* 7* 1 1 1 1 1", each("", "atu")).contains("stuck")
  expect screen_after("8765 8765", "ab").contains("You're asleep, after 1 turn.")
}

// Like `screen_after`, while nothing is being saved.
fn unsaved_screen_after(piles: Str, keys: Str) -> Text {
  var app = App.new(1, layout_of(piles))
  app.stop_saving(:in_use)
  text_after(edit app, keys)
}

test "a new deal asks first if a game would be lost" {
  expect unsaved_screen_after("65 5", "abn").contains("Press n again")
  expect unsaved_screen_after("65 5", "abn{escape}n").contains("night 1 · turn 1")
  expect unsaved_screen_after("65 5", each("n", "abnn")).contains("night 2 · turn 0 · 24 cards")
  expect unsaved_screen_after("8765 8765", "abn").contains("night 2 · turn 0 · 24 cards")
}

test "a new deal doesn't ask while the diary is being saved" {
  expect screen_after("65 5", "abn").lines()[0].ends_with("night 2 · turn 0 · 24 cards")
}

test "when nothing is being saved, it says why once, and the title goes on saying so" {
  var app = dealt(4_294_967_295)
  app.stop_saving(:out_of_reach)
  shown = text_after(edit app, "").lines()
  expect shown[0].words().list().join(" ")
    == "The Cool Side Patience night 4294967295 · turn 0 · 24 cards · not saved"
  expect shown[notice_row] == "The diary is out of reach, so nothing is being saved."
  next = text_after(edit app, "n").lines()
  expect next[0].ends_with("night 0 · turn 0 · 24 cards · not saved")
    and next[notice_row].is_blank()
}

test "the rules fit, and the key that closes them does nothing else" {
  shown = screen_after("65 5", "?")
  expect words.rules.lines().all(line => shown.contains(line))
  expect shown.contains("Once a night, t flips the cards in hand") and shown.contains("t  pillow")
  expect screen_after("65 5", each("?a", "??", "?{escape}", "?n")) == screen_after("65 5", "")
}

test "whatever keys are pressed, no card is lost and the messages are true and fit" (
  choices: List<u8>,
) {
  set_time_limit(120s)  // Each hint is a search.
  keys = ["a", "b", "c", "d", "e", "f", "g", "t", "u", "h", "?", up, down, escape]
  var app = App.new(1, layout_of("8765 13 8765 27 36 45"))
  for choice in choices.first_items(40) {
    shown = text_after(edit app, keys[choice % keys.size])
    expect app.game.layout.card_count() is 0 | 8 | 16
    if app.is_reading_rules { continue }
    expect shown.contains(words.notice(app)) and shown.contains(words.prompt(app))
    is_stuck = app.game.layout.legal_moves().is_empty() and not app.game.layout.is_clear()
    expect shown.contains("stuck") == is_stuck
  }
}

test "the key bar and the rules give l" {
  expect screen_after("5", "").lines()[key_bar_row]
    == "a-g pile   u undo   h hint   n new deal   l diary   ? rules   q quit"
  expect screen_after("5", "?").contains("l  diary")
}

test "when nothing is being saved, l only says so" {
  shown = unsaved_screen_after("65 5", "al").lines()
  expect shown[notice_row] == "The diary is in use, so nothing is being saved."
  expect shown[prompt_row].starts_with("Holding 2 cards")
}

test "the example in README.md shows this screen" {
  var app = dealt(1)
  expected = """
    The Cool Side Patience                           night 1 · turn 2 · 24 cards

       [a]         b          c         ▸d◂         e          f          g
    ╭ 5 ─(4)─╮ ╭ 3 ─(6)─╮ ╭ 8 ─(1)─╮ ╭ 2 ─(7)─╮ ╭ 7 ─(2)─╮ ╭ 6 ─(3)─╮ ╭ 6 ▄(3)─╮
    ╭ 5 ▂(4)─╮ ╭ 1 ─(8)─╮ ╭ 2 ─(7)─╮ ╭ 6 ─(3)─╮ ╭ 8 ─(1)─╮ ╭ 2 ─(7)─╮ │  mild  │
    │  cool  │ ╭ 8 ─(1)─╮ ╭ 4 ─(5)─╮ ╭ 4 ─(5)─╮ ╭ 7 ─(2)─╮ ╭ 2 ─(7)─╮ ╰────────╯
    ╰────────╯ ╭ 6 ▄(3)─╮ ╭ 8 ▄(1)─╮ ╭ 5 ▄(4)─╮ ╭ 4 ─(5)─╮ ╭ 8 ▄(1)─╮
               │  mild  │ │  mild  │ │  mild  │ ╭ 3 ▂(6)─╮ │  mild  │
               ╰────────╯ ╰────────╯ ╰────────╯ │  cool  │ ╰────────╯
                                     ┆ 4  (5) ┆ ╰────────╯






    Found a win in 30 moves. Lay 1 card from a on d.
    Holding 1 card. Letter to lay, t to turn, ↑↓ more/fewer, Esc to put back.

    a-g pile   u undo   h hint   n new deal   l diary   ? rules   q quit
    """
  expect text_after(edit app, "agaeh").lines().map(line => line.trim_end()) == expected.lines()
}
