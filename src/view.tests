import random
import ./cards { Card, Face }
import ./player {
  dealt, down, escape, frame_after, pasted, press, screen_after, text_after, type_in, up,
}
import ./samples { game_of, layout_of }
import ./screens {
  key_bar_row, notice_row, picture_of, picture_on, pile_on, prompt_row, smallest_window,
}

// The rows of one pile, after these keys are typed in a new game with these piles.
fn pile_after(piles: Str, keys: Str, pile: Int) -> Text {
  var app = App.new(1, layout_of(piles))
  pile_on(frame_after(edit app, keys), pile)
}

test "a pile shows both faces of each card, and their warmth" {
  expect pile_after("27*", "", 0) == "a|╭ 2 ─(7)─╮|╭ 7 █(2)─╮|│too warm│|╰────────╯"
}

test "every face is drawn with its own number and warmth, covered or exposed, on every pile" {
  (warmth_up, warmth_down, first) = (each(0..=4), each(0..=4), each(0..8))
  var start = layout_of("")
  for at, edit pile in start.piles {
    var card = Card.showing((first + at) % 8 + 1)
    (card.up.warmth, card.down.warmth) = (warmth_up, warmth_down)
    pile = [card.flipped(), card]
  }

  var app = App.new(1, start)
  expect picture_on(frame_after(edit app, "")) == picture_of(start, none)
}

// The color of each cell in a row.
fn colors_in(frame: Frame, row: Int) -> List<tui.Color> {
  frame.runs()[row].flat_map(run => List.filled(run.text.char_count(), run.style.color))
}

test "a face's color goes with its warmth" {
  colors: List<tui.Color> = [75, 73, 143, 208, 167].map(number => :numbered(u8(number)))
  (warmth_up, warmth_down) = (each(0..=4), each(0..=4))
  var start = layout_of("")
  start.piles[0].push(Card {
    up: Face { number: 2, warmth: warmth_up },
    down: Face { number: 7, warmth: warmth_down },
  })

  var app = App.new(1, start)
  frame = frame_after(edit app, "")
  (edge, body) = (colors_in(frame, 3), colors_in(frame, 4))
  expect [edge[0], edge[4], edge[9], body[4]].all(color => color == colors[warmth_up])
  expect edge[8] == colors[warmth_down]
}

test "the rules give the same words and gauges as the cards" {
  legend = List.filled_by(5, at => "{screens.warmth_words[at]} {screens.gauges[at]}")
  expect screen_after("5", "?").contains(legend.join("    "))
}

test "just the held cards are highlighted" {
  var app = App.new(1, layout_of("1765 432"))
  for (keys, held) in [("", ""), ("a", "7 6 5"), (down, "6 5"), ("ab", "4 3 2"), (escape, "")] {
    expect ui.highlighted_text(frame_after(edit app, keys)).words().list().join(" ") == held
  }
}

test "a held run is shown as it would land, only where it can" {
  var app = App.new(1, layout_of("765 5 5* 4"))
  frame = frame_after(edit app, "a")
  shown = frame.text()
  expect shown.contains("[a]")
    and shown.contains("Holding 3 cards.")
    and shown.contains("put back.")
  expect pile_on(frame, 1).starts_with("▸b◂")
  expect pile_on(frame, 1).ends_with("╯|┆ 4  (5) ┆|┆ 3  (6) ┆|┆ 2  (7) ┆")
  expect pile_on(frame, 2).ends_with("╯") and pile_on(frame, 3).ends_with("╯")
}

test "two letters move a run, and its warm face ends up underneath" {
  expect pile_after("65* 5", "ab", 1) == "b|╭ 5 ─(4)─╮|╭ 4 ─(5)▆╮|╭ 3 ▂(6)─╮|│  cool  │|╰────────╯"
}

test "the arrows choose how much of the run to hold" {
  expect screen_after("1765", "a{down}").contains("Holding 2 cards")
  expect screen_after("1765", "a{down}{down}{down}").contains("Holding 1 card.")
  expect screen_after("1765", "a{down}{up}{up}").contains("Holding 3 cards")
  expect pile_after("1765", "a{down}b", 0).contains("╭ 7 ▂(2)─╮|│")
}

test "putting a run back takes no turn" {
  expect screen_after("765", each("aa", "a{escape}")) == screen_after("765", "")
}

test "a refusal says why" {
  expect screen_after("3 7*", "ab").contains("Pile b is too warm")
  expect screen_after("3 4", "ab")
    .contains("The 3 flips to 6, which needs the number 7, or an empty pile.")
  expect screen_after("1 4", "ab").contains("The 1 flips to 8, which needs an empty pile.")
  expect screen_after("3", "b").contains("nothing there")
}

test "undo puts the screen back" {
  expect screen_after("65* 5", "abbcuu{escape}") == screen_after("65* 5", "")
  expect screen_after("65* 5", "u").contains("nothing to undo")
}

test "each u takes back one turn" {
  expect screen_after("65* 5", "abbccdu{escape}") == screen_after("65* 5", "abbc")
  expect screen_after("65* 5", "abbccduu{escape}") == screen_after("65* 5", "ab")
  expect screen_after("65* 5", "abbccdu").contains("turn 2")
}

test "it says when you're stuck or asleep" {
  expect screen_after("3* 7* 1 1 1 1 8", "gt").contains("You're stuck")
  expect not screen_after("3* 7 1 1 1 1 8", "gt").contains("stuck")
  expect not screen_after("3* 7* 1 1 1 1 1", each("", "atu")).contains("stuck")
  expect screen_after("8765 8765", "ab").contains("You're asleep, after 1 turn.")
}

test "the tallest pile without the pillow fits, at one card to a row" {
  expect pile_after("1118 8765432", "b", 0).ends_with("┆ 1  (8) ┆")
}

// The tallest is three dealt cards, six of a run whose seventh was turned, and a run from that one.
test "however tall the pillow lets a pile grow, all of its cards and outlines are shown" {
  (buried, run) = (each(0..=9), each(1..=7))
  landing = each(1..=8 - run)
  var start = layout_of("{"111876543"[..buried]}{"8765432"[..run]}")
  for at, edit card in start.piles[0] { (card.up.warmth, card.down.warmth) = (at % 4, at % 3) }
  start.piles[1] = cards.flip_block(layout_of("87654321"[run..run + landing]).piles[0])

  var app = App.new(1, start)
  for keys in ["", "a", "ab"] {
    frame = frame_after(edit app, keys)
    expect picture_on(frame) == picture_of(start, app.held)
    held = app.held.map(hand => copy start.piles[hand.from].last_items(hand.count)) else []
    expect ui.highlighted_text(frame).replace(" ", "").replace("\n", "")
      == held.map(card => "{card.up.number}").join("")
  }

  expect pile_on(frame_after(edit app, ""), 0).starts_with("▸a◂")
}

test "a pile that has outgrown the screen has its deepest cards two to a row" {
  var app = dealt(13)
  shown = frame_after(edit app, "egeaecfeaebfabafdaabfdb{down}dc{down}{down}td{down}c")
  expect app.game.layout.piles[2].size == 12
  expect pile_on(shown, 2).starts_with("c|╭4──╮╭1──╮|╭ 7 ─(2)─╮|")
  expect pile_on(shown, 2).ends_with("|╭ 2 ▂(7)─╮|│  cool  │|╰────────╯")
}

test "a small window says what it needs" {
  var app = App.new(1, layout_of("5"))
  expect text_after(edit app, "", each((75, 24), (80, 19))).contains("Needs 76x20.")
}

test "a game isn't given up while the window is too small to show the question" {
  var app = App.new(1, layout_of("65 5"))
  before = text_after(edit app, "ab")
  _ = text_after(edit app, "nn", (60, 15))
  expect text_after(edit app, "") == before
}

// `expected` is played in a window that always fits, and gets just the keys that the player could
// see. Every printable key is tried, so this covers keys that are added later.
test "however the window is resized, a key counts exactly when the game is on the screen" {
  var keys: List<Text> = [up, down, escape, "\r"]
  for byte in ' '..='~' {
    if byte != 'q' { keys.push("{Char(u8(byte))}") }
  }

  sizes = [(76, 20), (75, 20), (76, 19), (120, 40), (200, 5), (1, 1), (0, 0)]
  var rng = random.new(each(0..4)), session = ui.Session.new(sizes[0])
  var app = App.new(1, layout_of("8765 13 8765 27 36 45")), expected = copy app
  for _ in 0..300 {
    session.resize(sizes[rng.below(sizes.size)])
    is_shown = type_in(edit session, edit app, "").text().contains("The Cool Side Patience")

    // A pile's letter comes up more often, so that there are cards in hand and turns to undo.
    key = if rng.below(2) == 0 {
      "{board.letter(rng.below(7))}"
    } else {
      keys[rng.below(keys.size)]
    }

    _ = type_in(edit session, edit app, key)
    if is_shown { _ = text_after(edit expected, key) }
    expect app == expected
  }
}

test "a larger window shows the whole screen, in its middle" {
  (columns, rows, left, top) = each((77, 21, 0, 0), (80, 24, 2, 2), (200, 60, 62, 20))
  var app = App.new(1, layout_of("1118 8765432 3 4 5 6 7*"))
  var expected = Frame.new((columns, rows))
  expected.put_frame(left, top, frame_after(edit app, "b"))
  expect text_after(edit app, "", (columns, rows)) == expected.text()
}

// Like `screen_after`, while nothing is being saved.
fn unsaved_screen_after(piles: Str, keys: Str) -> Text {
  var app = App.new(1, layout_of(piles))
  app.stop_saving(:in_use)
  text_after(edit app, keys)
}

test "a new deal asks first if a game would be lost" {
  expect unsaved_screen_after("65 5", "abn").contains("Press n again")
  expect unsaved_screen_after("65 5", "abn{escape}n").contains("night 1 · turn 1")
  expect unsaved_screen_after("65 5", each("n", "abnn")).contains("night 2 · turn 0 · 24 cards")
  expect unsaved_screen_after("8765 8765", "abn").contains("night 2 · turn 0 · 24 cards")
}

test "a new deal doesn't ask while the diary is being saved" {
  expect screen_after("65 5", "abn").lines()[0].ends_with("night 2 · turn 0 · 24 cards")
}

test "when nothing is being saved, it says why once, and the title goes on saying so" {
  var app = dealt(4_294_967_295)
  app.stop_saving(:out_of_reach)
  shown = text_after(edit app, "").lines()
  expect shown[0].words().list().join(" ")
    == "The Cool Side Patience night 4294967295 · turn 0 · 24 cards · not saved"
  expect shown[notice_row] == "The diary is out of reach, so nothing is being saved."
  next = text_after(edit app, "n").lines()
  expect next[0].ends_with("night 0 · turn 0 · 24 cards · not saved")
    and next[notice_row].is_blank()
}

test "the rules fit, and the key that closes them does nothing else" {
  shown = screen_after("65 5", "?")
  expect words.rules.lines().all(line => shown.contains(line))
  expect shown.contains("Once a night, t flips the cards in hand") and shown.contains("t  pillow")
  expect screen_after("65 5", each("?a", "??", "?{escape}", "?n")) == screen_after("65 5", "")
}

test "whatever keys are pressed, no card is lost and the messages are true and fit" (
  choices: List<u8>,
) {
  set_time_limit(120s)  // Each hint is a search.
  keys = ["a", "b", "c", "d", "e", "f", "g", "t", "u", "h", "?", up, down, escape]
  var app = App.new(1, layout_of("8765 13 8765 27 36 45"))
  for choice in choices.first_items(40) {
    shown = text_after(edit app, keys[choice % keys.size])
    expect app.game.layout.card_count() is 0 | 8 | 16
    if app.is_reading_rules { continue }
    expect shown.contains(words.notice(app)) and shown.contains(words.prompt(app))
    is_stuck = app.game.layout.legal_moves().is_empty() and not app.game.layout.is_clear()
    expect shown.contains("stuck") == is_stuck
  }
}

test "the key bar and the rules give l" {
  expect screen_after("5", "").lines()[key_bar_row]
    == "a-g pile   u undo   h hint   n new deal   l diary   ? rules   q quit"
  expect screen_after("5", "?").contains("l  diary")
}

test "l puts cards back, and the game's keys do nothing on its page" {
  page = screen_after("65 5", "abl")
  expect screen_after("65 5", "abblabcdefguhnl?") == page
    and page.lines()[key_bar_row].ends_with("q quit")
  expect screen_after("65 5", "abblabcdefguhnl?12{escape}") == screen_after("65 5", "ab")
}

test "when nothing is being saved, l only says so" {
  shown = unsaved_screen_after("65 5", "al").lines()
  expect shown[notice_row] == "The diary is in use, so nothing is being saved."
  expect shown[prompt_row].starts_with("Holding 2 cards")
}

test "the mark is on one row, stops at the ends, and scrolls only as far as it has to" {
  count = each(1, 12, 13, 30)
  var kept = Diary.new()
  for night in 1..=count { kept.note(u32(100 - night), game_of("8765 8765", "ab")) }
  var app = App.opened(1, kept), marked = 0, top = 0
  _ = text_after(edit app, "l")
  for step in [-1] + List.filled(count + 1, 1) + List.filled(count + 1, -1) {
    frame = frame_after(edit app, if step > 0 { down } else { up })
    if 0 <= marked + step < count { marked += step }
    if marked < top or marked == top + 12 { top += step }
    rows = List.filled_by(min(count, 12), at => {
      mark = if top + at == marked { "▸" } else { " " }
      "{mark} night {100 - count + top + at} · turn 1 · 0 cards · best 1"
    })

    expect frame.text().lines()[4..prompt_row].filter(line => not line.is_blank()).join("|")
      == rows.join("|")
    expect rows[marked - top] == "▸ {ui.highlighted_text(frame).trim()}"
  }

  opened = text_after(edit app, "{down.repeat(count)}\r")
  expect opened.lines()[0].ends_with("night 99 · turn 0 · 24 cards")
}

test "a typed number is shown, can be corrected, and comes before the mark" {
  expect screen_after("65 5", "abl\x7f129{each("\x7f", "\x08")}").lines()[prompt_row]
    == "Open night: 12"
  expect screen_after("65 5", "l1{"0".repeat(99)}7").lines()[prompt_row].ends_with("0007")
  (typed, night) = each(("0", 0), ("4294967295", 4_294_967_295), ("{"0".repeat(30)}7", 7))
  expect screen_after("65 5", "abl{typed}\r")
    .lines()[0]
    .ends_with("night {night} · turn 0 · 24 cards")
}

test "a number that's too large is refused and cleared, until the next key" {
  typed = each("4294967296", "18446744073709551617", "9".repeat(100))
  var expected = screen_after("65 5", "abl").lines().map(line => "{line}")
  expected[notice_row] = "There's no such night."
  expect screen_after("65 5", "abl{typed}\r").lines().join("|") == expected.join("|")
  expect screen_after("65 5", "abl{typed}\r1") == screen_after("65 5", "abl1")
}

// What a paste is drawn from.
const paste_pieces: List<Text> = [
  "0",
  "1",
  "57",
  "9",
  "4294967296",
  " ",
  "\r",
  "\n",
  "\t",
  "-",
  "+",
  "q",
  "ag",
  "\x7f",
  "٣",
  down,
]

test "a paste of digits is the same as typing them on the page, and any other does nothing" (
  choices: List<u8>,
) {
  text =
    choices.first_items(6).map(choice => copy paste_pieces[choice % paste_pieces.size]).join("")
  pasted_words = text
    .replace("\r", " ")
    .replace("\n", " ")
    .split(' ')
    .filter(word => word != "")
    .map(word => "{word}")
  is_number = pasted_words.size == 1 and pasted_words[0].chars.all(char => char is '0'..='9')

  // In the game, with cards in hand, and on the page with nothing typed, a number and a refusal.
  for keys in ["", "a", "abl", "abl12", "abl4294967296\r"] {
    var app = App.new(1, layout_of("65 5")), session = ui.Session.new(smallest_window)
    _ = text_after(edit app, keys)
    var expected = copy app
    if is_number and keys.contains("l") { _ = text_after(edit expected, pasted_words[0]) }

    expect type_in(edit session, edit app, pasted(text)).text() == text_after(edit expected, "")
    expect app == expected and not session.has_quit()
  }
}
