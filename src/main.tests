// These tests run the real main on a fake terminal. Time is simulated, so waiting takes no time.
import sockets { FakeSignals }
import system { FakeDisk, FakeEnv, FakeLog, FakeStdin, FakeStdout }
import unix { FakeTerminal }
import extra/tui
import ./samples { layout_of }
import ./screens { last_frame, picture_of, picture_on, smallest_window }

with Env = FakeEnv { vars: Map.of_pairs([("HOME", "/tmp")]) },
  Fs, Disk, FileInfo, FileControl = FakeDisk.new(),
  Log = FakeLog.new(),
  Signals = FakeSignals.new(),
  Stdin = FakeStdin { input: [], stays_open: true },
  Stdout, Console = FakeStdout.new(),
  Terminal = FakeTerminal.new()

test "q quits, and the terminal is put back" {
  // If the q were lost, the program would rightly keep running.
  run_as_written()
  Stdin.after(1s, "a")
  Stdin.after(2s, "q")
  expect main() == 0 and Terminal.mode is :normal
  expect Stdout.out.contains("Cool Side")
}

test "q and Ctrl-C still work on the page of rules" {
  run_as_written()
  (key, exit_code) = each(("q", 0), ("\x03", 130))
  Stdin.after(1s, "?")
  Stdin.after(2s, key)
  Stdin.after(3s, if key == "q" { "\x03" } else { "q" })  // This ends it the wrong way if need be.
  expect main() == exit_code
}

test "q and Ctrl-C still work in a window that's too small" {
  run_as_written()
  (Terminal.columns, Terminal.rows) = each((75, 20), (1, 1))
  (key, exit_code) = each(("q", 0), ("\x03", 130))
  Stdin.after(1s, key)
  Stdin.after(2s, if key == "q" { "\x03" } else { "q" })  // This ends it the wrong way if need be.
  expect main() == exit_code
}

test "Ctrl-C isn't a success" {
  run_as_written()
  Stdin.after(1s, "\x03")
  expect main() == 130
}

test "the terminal is put back after SIGTERM" {
  run_as_written()  // If the signal were lost, the program would rightly keep running.
  Signals.after(1s, :term)
  _ = main()
  expect Terminal.mode is :normal and Signals.exit_signal == :term
}

test "it plays only if both its input and its output are a terminal, and otherwise says so" {
  run_as_written()
  Terminal.attached = each(true, false)
  (Terminal.has_piped_input, Terminal.has_piped_output) = (each(true, false), each(true, false))
  Stdin.after(1s, "q")
  if Terminal.attached and not Terminal.has_piped_input and not Terminal.has_piped_output {
    expect main() == 0 and Log.lines.is_empty()
  } else {
    expect main() == 1 and Stdout.out.is_empty() and Terminal.mode is :normal
    expect Fs.files.is_empty()
    expect Log.lines
      == ["coolside: can't use the terminal: there's no terminal to read keys from or to draw on"]
  }
}

test "--night chooses the deal" {
  run_as_written()
  Env.arguments = ["--night", "4294967295"]
  Stdin.after(1s, "q")
  expect main() == 0 and Stdout.out.contains("night 4294967295")
}

// Types the keys and quits, and returns what was last on a terminal of the smallest size.
fn screen_at_exit(keys: Str) -> tui.Frame {
  (Terminal.columns, Terminal.rows) = smallest_window
  Stdin.after(1s, keys)
  Stdin.after(2s, "q")
  expect main() == 0
  last_frame(Stdout.out)
}

test "--night and n show the cards of the night in the title" {
  run_as_written()
  (asked, keys, night, piles) = each(
    ("1", "", 1, "5563 3186 8248 2645 7874 6228"),
    ("7", "", 7, "8428 3785 6665 3426 8477 1578"),
    ("1", "n", 2, "2133 2636 4171 7424 2448 8156"),
    ("4294967295", "n", 0, "4586 8678 3681 2466 4727 5517"),
  )

  Env.arguments = ["--night", asked]
  shown = screen_at_exit(keys)
  expect shown.text().contains("night {night} · turn 0 · 24 cards")
  expect picture_on(shown) == picture_of(layout_of(piles), none)
}

test "a random night can be any from 1 to 99,999, and has that night's cards" {
  run_as_written()
  drawn = each(0, 41, 99_998)
  Random.below.answer_next(drawn)
  shown = screen_at_exit("")
  expect shown.text().contains("night {drawn + 1} · turn 0")
  expect picture_on(shown) == picture_of(deal.for_night(u32(drawn + 1)), none)
  expect Random.below(99_999) called
}

test "a night that isn't a number in range is refused" {
  Env.arguments = ["--night", each("-1", "4294967296", "soon")]
  expect main() == 2
}
