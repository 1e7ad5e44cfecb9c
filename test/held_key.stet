// Holds down h in the built program, PROGRAM, where a hint uses all of its search's budget. Sixty
// presses have to take about as long as one.
import io
import extra/tui
import ./driver

// Sends the keys and a Ctrl-C all at once, and returns how long it takes to stop.
fn time_to_stop(keys: Str) -> Duration {
  program = Env.get("PROGRAM") else panic("PROGRAM isn't set")
  io.remove("diary")  // Otherwise the last run's game would be resumed.
  child = driver.start("{program} --night 2910 --diary diary")
  terminal = Exec.stream(child, :input) else panic("it has no terminal")
  var screen = tui.Pane.new(80, 24, 0)
  driver.wait_for(terminal, edit screen, "turn 0")
  terminal.add("ce".bytes)
  driver.wait_for(terminal, edit screen, "turn 1")

  began = Clock.monotonic()
  terminal.add("{keys}\x03".bytes)
  driver.wait_for_exit(child, terminal, 130)
  Clock.monotonic() - began
}

fn main() {
  once = time_to_stop("h")
  for keys in ["h", "haa"] {
    taken = time_to_stop(keys.repeat(60))

    // The margin is for a busy machine. A search for each press takes sixty times as long.
    if taken > once * 5 + 500ms { panic("{keys} 60 times took {taken}, and one hint {once}") }
  }
}
