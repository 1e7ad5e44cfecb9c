// Helpers that read the screen, and a model of what its piles ought to show. Neither uses any of
// the drawing code, so that one slip can't change both.
import extra/tui { Frame }
import ./app { Held }
import ./cards { Card }
import ./layout { Layout, Move }

pub const smallest_window: (Int, Int) = (76, 20)

// Where things are in that window. The piles start at `board_row`, and end above `notice_row`.
pub const board_row = 2
pub const notice_row = 16  // What came of the last key.
pub const prompt_row = 17  // What the player can do now.
pub const key_bar_row = 19

// A terminal of that size, with nothing on it.
pub fn blank_terminal() -> tui.Pane { tui.Pane.new(smallest_window.0, smallest_window.1, 0) }

// The program prints this as it ends, to give the shell its screen back.
pub const leaves_screen = "\x1b[?1049l"

// The last screen that the program drew, from all that it wrote to the terminal.
pub fn last_frame(output: [u8]) -> Frame {
  var pane = blank_terminal()
  _ = pane.push(output.cut_bytes(leaves_screen).0)
  pane.frame(0)
}

// What the game's rows of text say. The title leaves out the game's name.
pub data Shown {
  title: Text,
  notice: Text = "",
  prompt: Text = "Press a pile's letter to pick up its run.",
}

pub const only_the_pillow =
  "No run can be laid. Pick one up and turn it with t, or press u to undo."

pub fn shown_on(screen: Frame) -> Shown {
  lines = screen.text().lines()
  title = lines[0].trim_prefix("The Cool Side Patience").trim()
  Shown { title, notice: lines[notice_row].trim_end(), prompt: lines[prompt_row].trim_end() }
}

pub const gauges: List<Text> = ["─", "▂", "▄", "▆", "█"]
pub const warmth_words: List<Text> = ["cold", "cool", "mild", "warm", "too warm"]

// Each pile's rows, from its letter down. No card is left out, however tall the pile is.
pub fn picture_of(shown: Layout, held: Held?) -> List<List<Text>> {
  List.filled_by(7, at => {
    pile = shown.piles[at]
    outlines = outlines_on(shown, held, at)
    letter = "abcdefg"[at..at + 1]
    var rows: List<Text> = [
      if held?.from == at {
        "[{letter}]"
      } else if outlines.is_empty() {
        letter
      } else {
        "▸{letter}◂"
      },
    ]

    rows += pile.map(edge_of)
    if pile.last() is some(top) {
      word = warmth_words[top.up.warmth]
      margin = " ".repeat((8 - word.size) / 2)
      rows += ["│{margin}{word}{margin}│", "╰────────╯"]
    } else if outlines.is_empty() {
      rows += ["╭┄┄┄┄┄┄┄┄╮", "┆        ┆", "╰┄┄┄┄┄┄┄┄╯"]
    }

    squeezed(rows + outlines, pile, outlines.size)
  })
}

// Joins rows two by two until there are 14, first among the outlines and then among the cards.
fn squeezed(take rows: List<Text>, pile: [Card], outline_count: Int) -> List<Text> {
  var at = rows.size - outline_count
  while rows.size > 14 and at + 1 < rows.size {
    next = rows.remove(at + 1)
    rows[at] =
      [copy rows[at], next].map(row => "{row.cut(' ').0} {row.words().list()[1]} ┆").join("")
    at += 1
  }

  for row, pair in pile.chunks(2).list() {
    if rows.size <= 14 { break }
    _ = rows.remove(row + 2)
    rows[row + 1] = pair
      .map(card => "╭{card.up.number}{gauges[card.up.warmth]}{gauges[card.down.warmth]}╮")
      .join("")
  }

  rows
}

fn edge_of(card: Card) -> Text {
  "╭ {card.up.number} {gauges[card.up.warmth]}({card.down.number}){gauges[card.down.warmth]}╮"
}

// The held cards as they would land, last card first and the other way up.
fn outlines_on(shown: Layout, held: Held?, to: Int) -> List<Text> {
  hand = held else return []
  if to == hand.from { return [] }
  if shown.refusal(Move { from: hand.from, count: hand.count, to }) is not none { return [] }
  source = shown.piles[hand.from]
  List.filled_by(hand.count, at => {
    card = source[source.size - 1 - at]
    "┆ {card.down.number}  ({card.up.number}) ┆"
  })
}

// Reads the piles from a screen of 76 by 20, in the form that `picture_of` gives.
pub fn picture_on(screen: Frame) -> List<List<Text>> {
  lines = screen.text().lines().map(line => line.pad_end(76).char_list())
  List.filled_by(7, at => {
    var rows = lines[board_row..notice_row].map(line => {
      "{line[at * 11..at * 11 + 10].map(char => "{char}").join("").trim()}"
    })

    while rows.last() == "" { _ = rows.pop() }
    rows
  })
}

// One pile's rows, with a bar between them.
pub fn pile_on(screen: Frame, pile: Int) -> Text { picture_on(screen)[pile].join("|") }
