// Pillow cards, and the runs that they make in a pile. A pile lists its cards from the bottom up.

pub const highest = 8

pub type Number = Int where 1 <= it <= highest

// A face cools as far as 0. At this warmth, nothing can be laid on it.
pub const too_warm = 4

pub type Warmth = Int where 0 <= it <= too_warm

pub data Face { number: Number, warmth: Warmth = 0 }

pub data Card { up: Face, down: Face } where up.number != down.number

// Returns a cold card with this number up. Its two numbers add up to 9, as a die's add up to 7, so
// a run that's flipped is still a run.
pub fn Card.showing(number: Number) -> Card {
  Card { up: Face { number }, down: Face { number: highest + 1 - number } }
}

pub fn Card.flipped(self) -> Card { Card { up: @down, down: @up } }

pub spec fn adds_up_to_nine(card: Card) -> Bool { card.up.number + card.down.number == 9 }

// How many of these cards have the number on either face.
pub spec fn count_with(pile: [Card], number: Int) -> Int {
  pile.count(card => card.up.number == number or card.down.number == number)
}

// Whether the top `count` cards of the pile count down by one.
pub spec fn ends_in_run(pile: [Card], count: Int) -> Bool {
  0 <= count <= pile.size and every i in pile.size - count + 1..pile.size {
    pile[i - 1].up.number == pile[i].up.number + 1
  }
}

// Returns the length of the longest run on top of the pile.
pub fn run_length(pile: [Card]) -> Size {
  claim ends_in_run(pile, result) and not ends_in_run(pile, result + 1)

  if pile.is_empty() { return 0 }
  var start = pile.size - 1
  while start > 0 and pile[start - 1].up.number == pile[start].up.number + 1 { start -= 1 }

  pile.size - start
}

// Turns the cards over as one block.
pub fn flip_block(block: [Card]) -> List<Card> {
  claim result.size == block.size
  claim every i, card in result {
    card.up == block[block.size - 1 - i].down and card.down == block[block.size - 1 - i].up
  }

  block.reversed().map(card => card.flipped())
}

pub spec fn without_whole_run(pile: [Card]) -> [Card] {
  if ends_in_run(pile, 8) { pile[..pile.size - 8] } else { pile }
}

// Removes a run from 8 down to 1, if the pile ends in one.
pub fn drift_off(edit pile: List<Card>) {
  claim pile == without_whole_run(old pile)

  if run_length(pile) >= highest { pile.truncate(pile.size - highest) }
}

// Lets a turn pass. Only the upper face of the top card is exposed.
pub fn pass_turn(edit pile: List<Card>) {
  claim is_a_turn_later(old pile, pile)

  size = pile.size
  for i, edit card in pile {
    card.up.warmth = if i == size - 1 { warmer(card.up.warmth) } else { cooler(card.up.warmth) }
    card.down.warmth = cooler(card.down.warmth)
  }
}

fn warmer(warmth: Warmth) -> Warmth { min(warmth + 1, too_warm) }
fn cooler(warmth: Warmth) -> Warmth { max(warmth - 1, 0) }

// Whether `after` holds the same cards as `before`, with each face warmed or cooled by one turn.
pub spec fn is_a_turn_later(before: [Card], after: [Card]) -> Bool {
  after.size == before.size
    and every i, card in after { has_aged(before[i], card, i == after.size - 1) }
}

spec fn has_aged(before: Card, after: Card, is_on_top: Bool) -> Bool {
  after.up.number == before.up.number
    and after.down.number == before.down.number
    and after.up.warmth == (before.up.warmth + if is_on_top { 1 } else { -1 }).clamp(0, 4)
    and after.down.warmth == max(before.down.warmth - 1, 0)
}
