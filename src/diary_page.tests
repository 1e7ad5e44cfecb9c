// The diary's page: its rows, its keys and pastes.
import extra/term_ui as ui
import ./app { App }
import ./player { down, escape, frame_after, pasted, screen_after, text_after, type_in, up }
import ./samples { game_of, layout_of }
import ./screens { key_bar_row, notice_row, prompt_row, smallest_window }

test "l puts cards back, and the game's keys do nothing on its page" {
  page = screen_after("65 5", "abl")
  expect screen_after("65 5", "abblabcdefguhnl?") == page
    and page.lines()[key_bar_row].ends_with("q quit")
  expect screen_after("65 5", "abblabcdefguhnl?12{escape}") == screen_after("65 5", "ab")
}

test "the mark is on one row, stops at the ends, and scrolls only as far as it has to" {
  count = each(1, 12, 13, 30)
  var kept = Diary.new()
  for night in 1..=count { kept.note(u32(100 - night), game_of("8765 8765", "ab")) }
  var app = App.opened(1, kept), marked = 0, top = 0
  _ = text_after(edit app, "l")
  for step in [-1] + List.filled(count + 1, 1) + List.filled(count + 1, -1) {
    frame = frame_after(edit app, if step > 0 { down } else { up })
    if 0 <= marked + step < count { marked += step }
    if marked < top or marked == top + 12 { top += step }
    rows = List.filled_by(min(count, 12), at => {
      mark = if top + at == marked { "▸" } else { " " }
      "{mark} night {100 - count + top + at} · turn 1 · 0 cards · best 1"
    })

    expect frame.text().lines()[4..prompt_row].filter(line => not line.is_blank()).join("|")
      == rows.join("|")
    expect rows[marked - top] == "▸ {ui.highlighted_text(frame).trim()}"
  }

  opened = text_after(edit app, "{down.repeat(count)}\r")
  expect opened.lines()[0].ends_with("night 99 · turn 0 · 24 cards")
}

test "a typed number is shown, can be corrected, and comes before the mark" {
  expect screen_after("65 5", "abl\x7f129{each("\x7f", "\x08")}").lines()[prompt_row]
    == "Open night: 12"
  expect screen_after("65 5", "l1{"0".repeat(99)}7").lines()[prompt_row].ends_with("0007")
  (typed, night) = each(("0", 0), ("4294967295", 4_294_967_295), ("{"0".repeat(30)}7", 7))
  expect screen_after("65 5", "abl{typed}\r")
    .lines()[0]
    .ends_with("night {night} · turn 0 · 24 cards")
}

test "a number that's too large is refused and cleared, until the next key" {
  typed = each("4294967296", "18446744073709551617", "9".repeat(100))
  var expected = screen_after("65 5", "abl").lines().map(line => "{line}")
  expected[notice_row] = "There's no such night."
  expect screen_after("65 5", "abl{typed}\r").lines().join("|") == expected.join("|")
  expect screen_after("65 5", "abl{typed}\r1") == screen_after("65 5", "abl1")
}

// What a paste is drawn from.
const paste_pieces: List<Text> = [
  "0",
  "1",
  "57",
  "9",
  "4294967296",
  " ",
  "\r",
  "\n",
  "\t",
  "-",
  "+",
  "q",
  "ag",
  "\x7f",
  "٣",
  down,
]

test "a paste of digits is the same as typing them on the page, and any other does nothing" (
  choices: List<u8>,
) {
  text =
    choices.first_items(6).map(choice => copy paste_pieces[choice % paste_pieces.size]).join("")
  pasted_words = text
    .replace("\r", " ")
    .replace("\n", " ")
    .split(' ')
    .filter(word => word != "")
    .map(word => "{word}")
  is_number = pasted_words.size == 1 and pasted_words[0].chars.all(char => char is '0'..='9')

  // In the game, with cards in hand, and on the page with nothing typed, a number and a refusal.
  for keys in ["", "a", "abl", "abl12", "abl4294967296\r"] {
    var app = App.new(1, layout_of("65 5")), session = ui.Session.new(smallest_window)
    _ = text_after(edit app, keys)
    var expected = copy app
    if is_number and keys.contains("l") { _ = text_after(edit expected, pasted_words[0]) }

    expect type_in(edit session, edit app, pasted(text)).text() == text_after(edit expected, "")
    expect app == expected and not session.has_quit()
  }
}
