// Plays the built program, PROGRAM, on a terminal of its own. It makes a move, undoes it, and then
// follows the hints until it's asleep. The deal is random, and a failure shows its night.
import exec
import net
import extra/tui
import ./driver { wait_for }

// Asks for a hint, and returns the letter of the pile that it says to lay on.
fn hinted_pile(terminal: net.Conn, edit screen: tui.Pane) -> u8 {
  terminal.add("h".bytes)
  wait_for(terminal, edit screen, "Found a win")
  wait_for(terminal, edit screen, "Holding")
  shown = screen.frame(0).text()
  (_, some(rest)) = shown.cut_text(" on ") else panic("the hint names no pile: {shown}")
  rest[0]
}

fn main() {
  program = Env.get("PROGRAM") else panic("PROGRAM isn't set")
  child = driver.start("{program} --diary diary")
  terminal = Exec.stream(child, :input) else panic("it has no terminal")
  var screen = tui.Pane.new(80, 24, 0)
  wait_for(terminal, edit screen, "turn 0")
  terminal.add("ag".bytes)
  wait_for(terminal, edit screen, "turn 1")
  terminal.add("u".bytes)
  wait_for(terminal, edit screen, "turn 0")

  var turn = 0
  while not screen.frame(0).text().contains(" 0 cards") {
    terminal.add([hinted_pile(terminal, edit screen)])
    turn += 1
    if turn > 200 {
      panic("the hints go around in a circle: {screen.frame(0).text()}")
    }

    wait_for(terminal, edit screen, "turn {turn} ")
  }

  wait_for(terminal, edit screen, "You're asleep")
  terminal.add("q".bytes)
  driver.wait_for_exit(child, terminal, 0)
}
