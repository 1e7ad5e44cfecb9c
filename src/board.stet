// Draws the piles. Each grows down the screen, so its exposed card is the lowest.
import extra/tui { Color, Frame, Style }
import ./app { Held }
import ./cards { Card, Face, Warmth }
import ./layout { Layout, PileIndex }

const card_width = 10

pub const width = layout.pile_count * (card_width + 1) - 1

// A row of letters, and then four dealt cards with seven more shown landing on them. The exposed
// card takes two extra rows. Only turning the pillow lets a pile grow taller, to 16 cards.
pub const height = 1 + 4 + 7 + 2

data Heat { word: Str, gauge: Str, color: Color }

// The word and the gauge say the same as the color, for a terminal that has none.
fn heat(warmth: Warmth) -> Heat {
  match warmth {
    0 => Heat { word: "  cold  ", gauge: "─", color: :numbered(75) }
    1 => Heat { word: "  cool  ", gauge: "▂", color: :numbered(73) }
    2 => Heat { word: "  mild  ", gauge: "▄", color: :numbered(143) }
    3 => Heat { word: "  warm  ", gauge: "▆", color: :numbered(208) }
    4 => Heat { word: "too warm", gauge: "█", color: :numbered(167) }
  }
}

// A pile's name, which is also its key.
pub fn letter(pile: PileIndex) -> Char { Char(u8('a' + pile)) }

pub fn draw(edit frame: Frame, shown: Layout, held: Held?) {
  for at, pile in shown.piles {
    column = at * (card_width + 1)
    held_count = if held is some(hand) and hand.from == at { hand.count } else { 0 }
    landing = landing_cards(shown, held, at)
    draw_label(edit frame, column, at, held, can_land: not landing.is_empty())
    draw_pile(edit frame, column, pile, held_count, landing)
  }
}

// With cards in hand, it marks their own pile and those that they can land on, and dims the rest.
fn draw_label(edit frame: Frame, column: Int, pile: PileIndex, held: Held?, can_land: Bool) {
  (label, style) = if held?.from == pile {
    ("[{letter(pile)}]", Style { bold: true })
  } else if can_land {
    ("▸{letter(pile)}◂", Style { bold: true })
  } else {
    (" {letter(pile)}", Style { dim: held is not none })
  }

  frame.put(column + 3, 0, label, style)
}

// How many rows of a pile have two cards, and how many have two outlines.
data Squeeze { card_pairs: Int, outline_pairs: Int }

// What's too tall is drawn two to a row: the outlines, and then the deepest cards.
fn squeeze(card_count: Size, outline_count: Size) -> Squeeze {
  excess = max(1 + card_count + 2 + outline_count - height, 0)
  outline_pairs = min(excess, outline_count / 2)
  Squeeze { card_pairs: excess - outline_pairs, outline_pairs }
}

fn draw_pile(edit frame: Frame, column: Int, pile: [Card], held_count: Size, landing: [Card]) {
  Squeeze { card_pairs, outline_pairs } = squeeze(pile.size, landing.size)
  for depth, card in pile {
    is_held = depth >= pile.size - held_count
    draw_edge(edit frame, place_of(column, 1, depth, card_pairs), card, is_held)
  }

  var row = 1 + pile.size - card_pairs
  if pile.last() is some(top) {
    draw_body(edit frame, column, row, top.up)
    row += 2
  } else if landing.is_empty() {
    draw_hollow(edit frame, column, row)
  }

  for depth, card in landing {
    draw_outline(edit frame, place_of(column, row, depth, outline_pairs), card)
  }
}

// Where a card or an outline starts. A narrow one shares its row with another.
data Place { column: Int, row: Int, is_narrow: Bool }

// Places one card of a stack that starts at this column and row, and whose first rows have pairs.
fn place_of(column: Int, row: Int, depth: Int, pairs: Int) -> Place {
  if depth >= 2 * pairs {
    return Place { column, row: row + depth - pairs, is_narrow: false }
  }

  Place { column: column + depth % 2 * (card_width / 2), row: row + depth / 2, is_narrow: true }
}

// The held cards as this pile's letter would lay them on it, or nothing if it wouldn't.
fn landing_cards(shown: Layout, held: Held?, to: PileIndex) -> List<Card> {
  hand = held else return []
  if to == hand.from or shown.refusal(hand.move_to(to)) is not none { return [] }
  cards.flip_block(shown.piles[hand.from].last_items(hand.count))
}

// The row that shows even when a card is covered. Its underside is in parentheses. A narrow one
// leaves that number out, since it's what's left of 9.
fn draw_edge(edit frame: Frame, place: Place, card: Card, is_held: Bool) {
  (up, down) = (heat(card.up.warmth), heat(card.down.warmth))
  outline = Style { color: up.color }
  number = if place.is_narrow { "{card.up.number}" } else { " {card.up.number} " }
  frame.put(place.column, place.row, "╭", outline)
  frame.append(number, Style { bold: true, reverse: is_held })
  frame.append(up.gauge, outline)
  if not place.is_narrow { frame.append("({card.down.number})", Style { dim: true }) }
  frame.append(down.gauge, Style { color: down.color })
  frame.append("╮", outline)
}

fn draw_outline(edit frame: Frame, place: Place, card: Card) {
  text = if place.is_narrow {
    "┆ {card.up.number} ┆"
  } else {
    "┆ {card.up.number}  ({card.down.number}) ┆"
  }

  frame.put(place.column, place.row, text, Style { dim: true })
}

fn draw_body(edit frame: Frame, column: Int, row: Int, face: Face) {
  shown = heat(face.warmth)
  frame.put(column, row, "│{shown.word}│", Style { color: shown.color })
  frame.put(column, row + 1, "╰────────╯", Style { color: shown.color })
}

fn draw_hollow(edit frame: Frame, column: Int, row: Int) {
  for down, line in ["╭┄┄┄┄┄┄┄┄╮", "┆        ┆", "╰┄┄┄┄┄┄┄┄╯"] {
    frame.put(column, row + down, line, Style { dim: true })
  }
}
