// These tests run the real main on a fake terminal. Time is simulated, so waiting takes no time.
import clock { FakeRandom }
import sockets { FakeSignals }
import system { FakeEnv, FakeLog, FakeStdin, FakeStdout }
import unix { FakeTerminal }
import extra/tui
import ./samples { layout_of }
import ./screens { picture_of, picture_on }

with Env = FakeEnv.new(),
  Log = FakeLog.new(),
  Signals = FakeSignals.new(),
  Stdin = FakeStdin { input: [], stays_open: true },
  Stdout, Console = FakeStdout.new(),
  Terminal = FakeTerminal.new()

test "q quits, and the terminal is put back" {
  // If the q were lost, the program would rightly keep running.
  run_as_written()
  Stdin.after(1s, "a")
  Stdin.after(2s, "q")
  expect main() == 0 and Terminal.mode is :normal
  expect Stdout.out.contains("Cool Side")
}

test "Ctrl-C isn't a success" {
  run_as_written()
  Stdin.after(1s, "\x03")
  expect main() == 130
}

test "the terminal is put back after SIGTERM" {
  run_as_written()  // If the signal were lost, the program would rightly keep running.
  Signals.after(1s, :term)
  _ = main()
  expect Terminal.mode is :normal and Signals.exit_signal == :term
}

test "it says so if there's no terminal" {
  Terminal.attached = false
  expect main() == 1 and Log.lines.any(line => line.contains("can't use the terminal"))
}

test "--night chooses the deal" {
  run_as_written()
  Env.arguments = ["--night", "4294967295"]
  Stdin.after(1s, "q")
  expect main() == 0 and Stdout.out.contains("night 4294967295")
}

// Types the keys and quits, and returns what was last on a terminal of the smallest size.
fn last_screen(keys: Str) -> tui.Frame {
  (Terminal.columns, Terminal.rows) = (76, 20)
  Stdin.after(1s, keys)
  Stdin.after(2s, "q")
  expect main() == 0
  (drawn, _) = Stdout.out.cut_bytes("\x1b[?1049l")  // This gives the shell its screen back.
  var pane = tui.Pane.new(76, 20, 0)
  _ = pane.push(drawn)
  pane.frame(0)
}

test "--night and n show the cards of the night in the title" {
  run_as_written()
  (asked, keys, night, piles) = each(
    ("1", "", 1, "5563 3186 8248 2645 7874 6228"),
    ("7", "", 7, "8428 3785 6665 3426 8477 1578"),
    ("1", "n", 2, "2133 2636 4171 7424 2448 8156"),
    ("4294967295", "n", 0, "4586 8678 3681 2466 4727 5517"),
  )

  Env.arguments = ["--night", asked]
  shown = last_screen(keys)
  expect shown.text().contains("night {night} · turn 0 · 24 cards")
  expect picture_on(shown) == picture_of(layout_of(piles), none)
}

test "a random night's number gives its cards again"
    with Random = FakeRandom { seed: each(1, 2, 3) } {
  run_as_written()
  shown = last_screen("")
  (_, some(title)) = shown.text().cut_text("night ") else panic("it shows no night")
  night = title.cut(' ').0.to_int() else panic("the night has no number")
  expect picture_on(shown) == picture_of(deal.for_night(u32(night)), none)
}

test "a night that isn't a number in range is refused" {
  Env.arguments = ["--night", each("-1", "4294967296", "soon")]
  expect main() == 2
}
