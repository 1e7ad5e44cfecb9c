// Holds down h in the built program, PROGRAM, where a hint uses all of its search's budget. Sixty
// presses have to take about as long as one.
import io
import ./driver { Run }

// Sends the keys and a Ctrl-C all at once, and returns how long it takes to stop.
fn time_to_stop(keys: Str) -> Duration {
  io.remove("diary")  // Otherwise the last run's game would be resumed.
  var run = Run("turn 0", night: 2910)
  run.press("ce", "turn 1")

  began = Clock.monotonic()
  run.send("{keys}\x03")
  run.wait_for_exit(130)
  Clock.monotonic() - began
}

fn main() {
  once = time_to_stop("h")
  for keys in ["h", "haa"] {
    taken = time_to_stop(keys.repeat(60))

    // The margin is for a busy machine. A search for each press takes sixty times as long.
    if taken > once * 5 + 500ms { panic("{keys} 60 times took {taken}, and one hint {once}") }
  }
}
