// What the screen shows, and what each key does.
import extra/term_ui as ui
import extra/tui { Frame, Style }
import ./app { App }
import ./board
import ./diary { Diary }
import ./diary_page { Page }
import ./layout
import ./words

// The title and a gap, the board, two rows of message, a gap and the keys.
const height = 2 + board.height + 2 + 2

// This runs again after every key, so change the state only inside a handler.
pub fn show(edit app: App) {
  ui.with_size((columns, rows) => {
    if columns < board.width or rows < height { ask_for_room() } else { play(edit app) }
  })

  if ui.is_pressed(:char('q')) { ui.quit() }
}

// This takes none of the game's keys, since the player couldn't see what they did.
fn ask_for_room() {
  ui.canvas((edit frame) => {
    frame.put(0, 0, words.size_needed(board.width, height), Style {})
    frame.put(0, 1, words.enlarge_window, Style {})
  })
}

fn play(edit app: App) {
  if app.is_reading_rules {
    close_rules_at_a_key(edit app)
  } else if app.page is not none {
    handle_diary_keys(edit app)
  } else {
    handle_keys(edit app)
  }

  ui.canvas((edit frame) => {
    frame.put_frame((frame.columns - board.width) / 2, (frame.rows - height) / 2, screen(app))
  })
}

fn handle_keys(edit app: App) {
  for pile in 0..layout.pile_count {
    if ui.is_pressed(:char(board.letter(pile))) { app.choose(pile) }
  }

  if ui.is_pressed(:up) { app.change_count(1) }
  if ui.is_pressed(:down) { app.change_count(-1) }
  if ui.is_pressed(:escape) { app.put_back() }
  if ui.is_pressed(:char('t')) { app.turn_pillow() }
  if ui.is_pressed(:char('u')) { app.undo() }
  if ui.is_pressed(:char('h')) { app.ask_for_hint() }
  if ui.is_pressed(:char('n')) { app.ask_for_next_night() }
  if ui.is_pressed(:char('l')) { app.read_diary() }
  if ui.is_pressed(:char('?')) { app.is_reading_rules = true }
}

fn handle_diary_keys(edit app: App) {
  edit page = app.page else return
  for digit in "0123456789".chars {
    if ui.is_pressed(:char(digit)) { page.type_digit(digit) }
  }

  ui.on_event(event => {
    :paste(text) = event else return false
    page.paste(text)
    true
  })

  // Some terminals send Ctrl-H for Backspace.
  if ui.is_pressed(:backspace) or ui.is_pressed(:char('h'), mods: :ctrl) { page.erase_digit() }
  if ui.is_pressed(:up) { page.move_mark(-1, app.diary.entries.size) }
  if ui.is_pressed(:down) { page.move_mark(1, app.diary.entries.size) }
  if ui.is_pressed(:enter) and page.enter(app.diary) is some(night) { app.open(night) }
  if ui.is_pressed(:escape) { app.page = none }
}

fn close_rules_at_a_key(edit app: App) {
  ui.intercept_keys(event => {
    // These still quit, suspend and redraw.
    if event is :key(:char('q'), _) | :key(_, :ctrl) { return false }
    app.is_reading_rules = false
    true
  })
}

fn screen(app: App) -> Frame {
  var frame = Frame.new((board.width, height))
  frame.put(0, 0, words.title, Style { bold: true })
  if app.page is some(page) {
    draw_diary(edit frame, app.diary, page)
    return frame
  }

  progress = words.progress(app)
  frame.put(board.width - tui.display_width(progress), 0, progress, Style { dim: true })

  if app.is_reading_rules { draw_rules(edit frame) } else { draw_game(edit frame, app) }
  frame
}

fn draw_rules(edit frame: Frame) {
  for row, line in words.rules.lines() { frame.put(0, 2 + row, line, Style {}) }
  frame.put(0, height - 1, words.rules_key_bar, Style { dim: true })
}

fn draw_diary(edit frame: Frame, kept: Diary, page: Page) {
  frame.put(0, 2, words.diary_heading(kept), Style { bold: true })
  for at, night in diary_page.nights(kept)[page.top..].first_items(diary_page.visible_rows) {
    entry = kept.entries.get(night) else panic("each row has an entry")
    is_marked = page.top + at == page.marked
    if is_marked { frame.put(0, 4 + at, "▸", Style { bold: true }) }
    frame.put(2, 4 + at, words.diary_row(night, entry), Style { reverse: is_marked })
  }

  if page.is_refused {
    frame.put(0, height - 4, words.no_such_night, Style { bold: true })
  }

  frame.put(0, height - 3, words.typed_night(page.typed), Style {})
  frame.put(0, height - 1, words.diary_key_bar, Style { dim: true })
}

fn draw_game(edit frame: Frame, app: App) {
  if app.game.layout.status() is :asleep {
    for row, line in words.night_sky.lines() {
      frame.put(12, 4 + row, line, Style { color: :numbered(105) })
    }
  } else {
    var bed = Frame.new((board.width, board.height))
    board.draw(edit bed, app.game.layout, app.held)
    frame.put_frame(0, 2, bed)
  }

  frame.put(0, height - 4, words.notice(app), Style { bold: true })
  frame.put(0, height - 3, words.prompt(app), Style {})
  frame.put(0, height - 1, words.game_key_bar, Style { dim: true })
}
