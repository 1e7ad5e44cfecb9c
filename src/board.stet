// Draws the piles. Each grows down the screen, so its exposed card is the lowest.
import extra/tui { Color, Frame, Style }
import ./app { Held }
import ./cards { Card, Face, Warmth }
import ./layout { Layout, PileIndex }

const card_width = 10

pub const width = layout.pile_count * (card_width + 1) - 1

// A row of letters, and then four dealt cards with seven more shown landing on them. The exposed
// card takes two extra rows. Only turning the pillow lets a pile grow taller, to 16 cards.
pub const height = 1 + 4 + 7 + 2

data Heat { word: Str, gauge: Str, color: Color }

// The word and the gauge say the same as the color, for a terminal that has none.
fn heat(warmth: Warmth) -> Heat {
  match warmth {
    0 => Heat { word: "  cold  ", gauge: "─", color: :numbered(75) }
    1 => Heat { word: "  cool  ", gauge: "▂", color: :numbered(73) }
    2 => Heat { word: "  mild  ", gauge: "▄", color: :numbered(143) }
    3 => Heat { word: "  warm  ", gauge: "▆", color: :numbered(208) }
    4 => Heat { word: "too warm", gauge: "█", color: :numbered(167) }
  }
}

// A pile's name, which is also its key.
pub fn letter(pile: PileIndex) -> Char { Char(u8('a' + pile)) }

pub fn draw(edit frame: Frame, shown: Layout, held: Held?) {
  for at, pile in shown.piles {
    column = at * (card_width + 1)
    held_count = if held is some(hand) and hand.from == at { hand.count } else { 0 }
    landing = landing_cards(shown, held, at)
    label = if held_count > 0 {
      "[{letter(at)}]"
    } else if landing.is_empty() {
      " {letter(at)}"
    } else {
      "▸{letter(at)}◂"
    }

    is_marked = held_count > 0 or not landing.is_empty()
    frame.put(column + 3, 0, label, Style {
      bold: is_marked,
      dim: held is not none and not is_marked,
    })

    // What's too tall is drawn two to a row: the outlines, and then the deepest cards.
    excess = max(1 + pile.size + 2 + landing.size - height, 0)
    landing_pairs = min(excess, landing.size / 2)
    pile_pairs = excess - landing_pairs
    for depth, card in pile {
      is_held = depth >= pile.size - held_count
      if depth < 2 * pile_pairs {
        draw_narrow_edge(edit frame, half_column(column, depth), 1 + depth / 2, card, is_held)
      } else {
        draw_edge(edit frame, column, 1 + depth - pile_pairs, card, is_held)
      }
    }

    var row = 1 + pile.size - pile_pairs
    if pile.last() is some(top) {
      draw_body(edit frame, column, row, top.up)
      row += 2
    } else if landing.is_empty() {
      draw_hollow(edit frame, column, row)
    }

    draw_outlines(edit frame, column, row, landing, landing_pairs)
  }
}

// Where a card starts in a row that has two.
fn half_column(column: Int, depth: Int) -> Int { column + depth % 2 * (card_width / 2) }

fn draw_outlines(edit frame: Frame, column: Int, row: Int, landing: [Card], pairs: Int) {
  faint = Style { dim: true }
  for depth, card in landing {
    if depth < 2 * pairs {
      frame.put(half_column(column, depth), row + depth / 2, "┆ {card.up.number} ┆", faint)
    } else {
      frame.put(column, row + depth - pairs, "┆ {card.up.number}  ({card.down.number}) ┆", faint)
    }
  }
}

// The held cards as this pile's letter would lay them on it, or nothing if it wouldn't.
fn landing_cards(shown: Layout, held: Held?, to: PileIndex) -> List<Card> {
  hand = held else return []
  if to == hand.from or shown.refusal(hand.move_to(to)) is not none { return [] }
  cards.flip_block(shown.piles[hand.from].last_items(hand.count))
}

// The row that shows even when a card is covered. Its underside is in parentheses.
fn draw_edge(edit frame: Frame, column: Int, row: Int, card: Card, is_held: Bool) {
  (up, down) = (heat(card.up.warmth), heat(card.down.warmth))
  outline = Style { color: up.color }
  frame.put(column, row, "╭", outline)
  frame.append(" {card.up.number} ", Style { bold: true, reverse: is_held })
  frame.append(up.gauge, outline)
  frame.append("({card.down.number})", Style { dim: true })
  frame.append(down.gauge, Style { color: down.color })
  frame.append("╮", outline)
}

// The same at half the width, without the number underneath, which is what's left of 9.
fn draw_narrow_edge(edit frame: Frame, column: Int, row: Int, card: Card, is_held: Bool) {
  (up, down) = (heat(card.up.warmth), heat(card.down.warmth))
  outline = Style { color: up.color }
  frame.put(column, row, "╭", outline)
  frame.append("{card.up.number}", Style { bold: true, reverse: is_held })
  frame.append(up.gauge, outline)
  frame.append(down.gauge, Style { color: down.color })
  frame.append("╮", outline)
}

fn draw_body(edit frame: Frame, column: Int, row: Int, face: Face) {
  shown = heat(face.warmth)
  frame.put(column, row, "│{shown.word}│", Style { color: shown.color })
  frame.put(column, row + 1, "╰────────╯", Style { color: shown.color })
}

fn draw_hollow(edit frame: Frame, column: Int, row: Int) {
  for down, line in ["╭┄┄┄┄┄┄┄┄╮", "┆        ┆", "╰┄┄┄┄┄┄┄┄╯"] {
    frame.put(column, row + down, line, Style { dim: true })
  }
}
