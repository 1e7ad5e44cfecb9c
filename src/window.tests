// Windows of other sizes, and resizing during play.
import random
import extra/term_ui as ui
import extra/tui { Frame }
import ./app { App }
import ./board
import ./player { down, escape, frame_after, text_after, type_in, up }
import ./samples { layout_of }

test "a small window says what it needs" {
  var app = App.new(1, layout_of("5"))
  expect text_after(edit app, "", each((75, 24), (80, 19))).contains("Needs 76x20.")
}

test "a game isn't given up while the window is too small to show the question" {
  var app = App.new(1, layout_of("65 5"))
  before = text_after(edit app, "ab")
  _ = text_after(edit app, "nn", (60, 15))
  expect text_after(edit app, "") == before
}

// `expected` is played in a window that always fits, and gets just the keys that the player could
// see. Every printable key is tried, so this covers keys that are added later.
test "however the window is resized, a key counts exactly when the game is on the screen" {
  var keys: List<Text> = [up, down, escape, "\r"]
  for byte in ' '..='~' {
    if byte != 'q' { keys.push("{Char(u8(byte))}") }
  }

  sizes = [(76, 20), (75, 20), (76, 19), (120, 40), (200, 5), (1, 1), (0, 0)]
  var rng = random.new(each(0..4)), session = ui.Session.new(sizes[0])
  var app = App.new(1, layout_of("8765 13 8765 27 36 45")), expected = copy app
  for _ in 0..300 {
    session.resize(sizes[rng.below(sizes.size)])
    is_shown = type_in(edit session, edit app, "").text().contains("The Cool Side Patience")

    // A pile's letter comes up more often, so that there are cards in hand and turns to undo.
    key = if rng.below(2) == 0 {
      "{board.letter(rng.below(7))}"
    } else {
      keys[rng.below(keys.size)]
    }

    _ = type_in(edit session, edit app, key)
    if is_shown { _ = text_after(edit expected, key) }
    expect app == expected
  }
}

test "a larger window shows the whole screen, in its middle" {
  (columns, rows, left, top) = each((77, 21, 0, 0), (80, 24, 2, 2), (200, 60, 62, 20))
  var app = App.new(1, layout_of("1118 8765432 3 4 5 6 7*"))
  var expected = Frame.new((columns, rows))
  expected.put_frame(left, top, frame_after(edit app, "b"))
  expect text_after(edit app, "", (columns, rows)) == expected.text()
}
