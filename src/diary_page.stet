// Where the player is on the diary's page.
import ./deal { Night }
import ./diary { Diary }

// How many nights the page shows at once.
pub const visible_rows = 12

// Rows count from 0, which is the night that was most recently on the screen.
pub type Page {
  pub readonly marked: Size = 0,
  pub readonly top: Size = 0,  // The first row that's shown.
  pub readonly typed: Text = "",
  pub readonly is_refused: Bool = false,  // Whether the last key asked for no such night.
}
  // The mark is never scrolled out of sight.
  claim @top <= @marked < @top + visible_rows

pub fn Page.new() -> Page { Page {} }

// The night of each row.
pub fn nights(kept: Diary) -> List<Night> { kept.entries.keys().reversed() }

pub fn Page.move_mark(edit self, step: Int, row_count: Size) {
  claim @marked
    == if 0 <= old @marked + step < row_count { old @marked + step } else { old @marked }

  @is_refused = false
  row = @marked + step
  if 0 <= row < row_count {
    (@marked, @top) = (row, @top.clamp(row + 1 - visible_rows, row))
  }
}

pub fn Page.type_digit(edit self, digit: Char) {
  @is_refused = false
  @typed.push_char(digit)
}

// Types the digits, if that's all there is between any spaces and line ends.
pub fn Page.paste(edit self, text: Str) {
  digits = text.trim_chars(ascii_set(" \r\n"))
  if not digits.bytes.all(byte => byte.is_digit()) { return }
  for digit in digits.chars { @type_digit(digit) }
}

pub fn Page.erase_digit(edit self) {
  @is_refused = false
  _ = @typed.pop()
}

// Returns the night that was typed, or else the one that's marked, if there's such a night.
pub fn Page.enter(edit self, kept: Diary) -> Night? {
  chosen = if @typed.is_empty() {
    nights(kept).get(@marked)
  } else if @typed.to_u64() is some(number) {
    Night.of(number)
  } else {
    none
  }

  (@is_refused, @typed) = (chosen is none and not @typed.is_empty(), "")
  chosen
}
