// How the piles are drawn.
import extra/term_ui as ui
import ./app { App }
import ./player { dealt, down, escape, frame_after, pile_after, screen_after }
import ./samples { layout_of }
import ./screens { picture_of, picture_on, pile_on }

test "a pile shows both faces of each card, and their warmth" {
  expect pile_after("27*", "", 0) == "a|╭ 2 ─(7)─╮|╭ 7 █(2)─╮|│too warm│|╰────────╯"
}

test "every face is drawn with its own number and warmth, covered or exposed, on every pile" {
  (warmth_up, warmth_down, first) = (each(0..=4), each(0..=4), each(0..8))
  var start = layout_of("")
  for at, edit pile in start.piles {
    var card = Card.showing((first + at) % 8 + 1)
    (card.up.warmth, card.down.warmth) = (warmth_up, warmth_down)
    pile = [card.flipped(), card]
  }

  var app = App.new(1, start)
  expect picture_on(frame_after(edit app, "")) == picture_of(start, none)
}

// The color of each cell in a row.
fn colors_in(frame: Frame, row: Int) -> List<tui.Color> {
  frame.runs()[row].flat_map(run => List.filled(run.text.char_count(), run.style.color))
}

test "a face's color goes with its warmth" {
  colors: List<tui.Color> = [75, 73, 143, 208, 167].map(number => :numbered(u8(number)))
  (warmth_up, warmth_down) = (each(0..=4), each(0..=4))
  var start = layout_of("")
  start.piles[0].push(Card {
    up: Face { number: 2, warmth: warmth_up },
    down: Face { number: 7, warmth: warmth_down },
  })

  var app = App.new(1, start)
  frame = frame_after(edit app, "")
  (edge, body) = (colors_in(frame, 3), colors_in(frame, 4))
  expect [edge[0], edge[4], edge[9], body[4]].all(color => color == colors[warmth_up])
  expect edge[8] == colors[warmth_down]
}

test "the rules give the same words and gauges as the cards" {
  legend = List.filled_by(5, at => "{screens.warmth_words[at]} {screens.gauges[at]}")
  expect screen_after("5", "?").contains(legend.join("    "))
}

test "just the held cards are highlighted" {
  var app = App.new(1, layout_of("1765 432"))
  for (keys, held) in [("", ""), ("a", "7 6 5"), (down, "6 5"), ("ab", "4 3 2"), (escape, "")] {
    expect ui.highlighted_text(frame_after(edit app, keys)).words().list().join(" ") == held
  }
}

test "a held run is shown as it would land, only where it can" {
  var app = App.new(1, layout_of("765 5 5* 4"))
  frame = frame_after(edit app, "a")
  shown = frame.text()
  expect shown.contains("[a]")
    and shown.contains("Holding 3 cards.")
    and shown.contains("put back.")
  expect pile_on(frame, 1).starts_with("▸b◂")
  expect pile_on(frame, 1).ends_with("╯|┆ 4  (5) ┆|┆ 3  (6) ┆|┆ 2  (7) ┆")
  expect pile_on(frame, 2).ends_with("╯") and pile_on(frame, 3).ends_with("╯")
}

test "the tallest pile without the pillow fits, at one card to a row" {
  expect pile_after("1118 8765432", "b", 0).ends_with("┆ 1  (8) ┆")
}

// The tallest is three dealt cards, six of a run whose seventh was turned, and a run from that one.
test "however tall the pillow lets a pile grow, all of its cards and outlines are shown" {
  (buried, run) = (each(0..=9), each(1..=7))
  landing = each(1..=8 - run)
  var start = layout_of("{"111876543"[..buried]}{"8765432"[..run]}")
  for at, edit card in start.piles[0] { (card.up.warmth, card.down.warmth) = (at % 4, at % 3) }
  start.piles[1] = cards.flip_block(layout_of("87654321"[run..run + landing]).piles[0])

  var app = App.new(1, start)
  for keys in ["", "a", "ab"] {
    frame = frame_after(edit app, keys)
    expect picture_on(frame) == picture_of(start, app.held)
    held = app.held.map(hand => copy start.piles[hand.from].last_items(hand.count)) else []
    expect ui.highlighted_text(frame).replace(" ", "").replace("\n", "")
      == held.map(card => "{card.up.number}").join("")
  }

  expect pile_on(frame_after(edit app, ""), 0).starts_with("▸a◂")
}

test "a pile that has outgrown the screen has its deepest cards two to a row" {
  var app = dealt(13)
  shown = frame_after(edit app, "egeaecfeaebfabafdaabfdb{down}dc{down}{down}td{down}c")
  expect app.game.layout.piles[2].size == 12
  expect pile_on(shown, 2).starts_with("c|╭4──╮╭1──╮|╭ 7 ─(2)─╮|")
  expect pile_on(shown, 2).ends_with("|╭ 2 ▂(7)─╮|│  cool  │|╰────────╯")
}
