// Layouts and games for tests.
import ./cards { Card, Number }
import ./game { Game }
import ./layout { Layout, Move }

// Reads piles such as "87 - 3*", each from the bottom up. A dash is an empty pile, and so are the
// piles that are left out. A star makes the face before it too warm.
pub fn layout_of(text: Str) -> Layout {
  var made = Layout { piles: [List<Card>(); layout.pile_count] }
  for at, word in text.words().list() {
    edit pile = made.piles[at]
    for byte in word.bytes {
      match byte {
        '-' => {}
        '*' => pile[pile.size - 1].up.warmth = cards.too_warm
        else => pile.push(Card.showing(Number.of(Int(byte - '0')) else panic("not a card")))
      }
    }
  }

  made
}

// Like `layout_of`, in a game whose pillow has been turned.
pub fn with_pillow_turned(text: Str) -> Layout {
  Layout { ..layout_of(text), is_pillow_turned: true }
}

// Writes the piles as `layout_of` reads them.
pub fn text_of(shown: Layout) -> Text {
  shown.piles
    .map(pile => if pile.is_empty() { "-" } else { pile.map(card_text).join("") })
    .join(" ")
}

fn card_text(card: Card) -> Text {
  if card.up.warmth == cards.too_warm { "{card.up.number}*" } else { "{card.up.number}" }
}

// Plays moves such as "ab ca" on these piles. Each takes a pile's whole run to another pile.
pub fn game_of(piles: Str, moves: Str) -> Game {
  var game = Game.new(layout_of(piles))
  for word in moves.words() {
    (from, to) = (word[0] - 'a', word[1] - 'a')
    expect game.play(Move { from, count: cards.run_length(game.layout.piles[from]), to }) is none
  }

  game
}
