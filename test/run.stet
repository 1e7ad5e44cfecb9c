// Plays the built program, PROGRAM, on a terminal of its own. It makes a move, undoes it, and then
// follows the hints until it's asleep. The deal is random, and a failure shows its night.
import ./driver { Run }

// Asks for a hint, and returns the letter of the pile that it says to lay on.
fn hinted_pile(edit run: Run) -> Text {
  run.press("h", "Found a win")
  run.wait_for("Holding")
  shown = run.text()
  (_, some(rest)) = shown.cut_text(" on ") else panic("the hint names no pile: {shown}")
  rest[..1]
}

fn main() {
  var run = Run("turn 0")
  run.press("ag", "turn 1")
  run.press("u", "turn 0")

  var turn = 0
  while not run.text().contains(" 0 cards") {
    turn += 1
    if turn > 200 { panic("the hints go around in a circle: {run.text()}") }
    pile = hinted_pile(edit run)
    run.press(pile, "turn {turn} ")
  }

  run.wait_for("You're asleep")
  run.send("q")
  run.wait_for_exit(0)
}
