// Plays the built program, PROGRAM, on a terminal of its own. It makes a move, undoes it, and then
// follows the hints until it's asleep. The deal is random, and a failure shows its night.
import exec
import net
import settings
import tasks
import extra/tui

// Plays the program's output on `screen`, which is a terminal emulator, until that shows `text`
// in a finished frame.
fn wait_for(terminal: net.Conn, edit screen: tui.Pane, text: Str) {
  while screen.is_updating() or not screen.frame(0).text().contains(text) {
    output = tasks.limit_waits(10s, () => terminal.next()) catch _ { none }
    _ = screen.push(output else panic("it didn't show {text}, but {screen.frame(0).text()}"))
  }
}

// Asks for a hint, and returns the letter of the pile that it says to lay on.
fn hinted_pile(terminal: net.Conn, edit screen: tui.Pane) -> u8 {
  terminal.add("h".bytes)
  wait_for(terminal, edit screen, "Found a win")
  wait_for(terminal, edit screen, "Holding")
  shown = screen.frame(0).text()
  (_, some(rest)) = shown.cut_text(" on ") else panic("the hint names no pile: {shown}")
  rest[0]
}

fn main() {
  program = settings.program("PROGRAM") else panic("PROGRAM isn't set")
  options = exec.Start {
    input: :terminal,
    output: :terminal,
    rows: 24,
    columns: 80,
    input_permit: exec.any_input(),
  }

  :started(child) = exec.start(program, options) else panic("it didn't start")
  terminal = Exec.stream(child, :input) else panic("it has no terminal")
  var screen = tui.Pane.new(80, 24, 0)
  wait_for(terminal, edit screen, "turn 0")
  terminal.add("ag".bytes)
  wait_for(terminal, edit screen, "turn 1")
  terminal.add("u".bytes)
  wait_for(terminal, edit screen, "turn 0")

  var turn = 0
  while not screen.frame(0).text().contains(" 0 cards") {
    terminal.add([hinted_pile(terminal, edit screen)])
    turn += 1
    if turn > 200 {
      panic("the hints go around in a circle: {screen.frame(0).text()}")
    }

    wait_for(terminal, edit screen, "turn {turn} ")
  }

  wait_for(terminal, edit screen, "You're asleep")
  terminal.add("q".bytes)

  // Read to the end, since it can't end while the terminal's buffer is full.
  while tasks.limit_waits(10s, () => terminal.next()) is not none {}
  if not exec.wait_for_end(child) is :exited(0) { panic("it didn't end cleanly") }
}
