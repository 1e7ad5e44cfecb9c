// What the scripts share, to play the built program, PROGRAM, on a terminal of its own.
import exec
import net
import tasks
import extra/tui

const columns = 80
const rows = 24

// `screen` is a terminal emulator, on which the program's output is played.
pub type Run { child: exec.Child, terminal: net.ConnId, screen: tui.Pane }

// Starts it with the diary in the script's own folder, and waits until it shows the text. With no
// night, it opens the diary's own.
pub fn Run.new(text: Str, night: u32? = none) -> Run {
  program = Env.get("PROGRAM") else panic("PROGRAM isn't set")
  command: exec.Command = if night is some(number) {
    "{program} --diary diary --night {number}"
  } else {
    "{program} --diary diary"
  }

  options = exec.Start {
    input: :terminal,
    output: :terminal,
    rows,
    columns,
    input_permit: exec.any_input(),
  }

  :started(child) = exec.start(command, options) else panic("it didn't start")
  terminal = Exec.stream(child, :input) else panic("it has no terminal")
  var run = Run { child, terminal, screen: tui.Pane.new(columns, rows, 0) }
  run.wait_for(text)
  run
}

// What was on the screen when the last wait ended.
pub fn Run.text(self) -> Text { @screen.frame(0).text() }

pub fn Run.send(self, keys: Str) { @terminal.add(keys.bytes) }

// Waits until a finished frame shows the text.
pub fn Run.wait_for(edit self, text: Str) {
  while @screen.is_updating() or not @text().contains(text) {
    output = tasks.limit_waits(10s, () => @terminal.next()) catch _ { none }
    _ = @screen.push(output else panic("it didn't show {text}, but {@text()}"))
  }
}

pub fn Run.press(edit self, keys: Str, text: Str) {
  @send(keys)
  @wait_for(text)
}

pub fn Run.wait_for_exit(take self, exit_code: u8) {
  // Read to the end, since it can't end while the terminal's buffer is full.
  while tasks.limit_waits(10s, () => @terminal.next()) is not none {}
  if not (exec.wait_for_end(@child) is :exited(code) and code == exit_code) {
    panic("it didn't exit with {exit_code}")
  }
}

pub fn Run.kill(take self) {
  _ = Exec.signal(@child, :kill, false)
  _ = exec.wait_for_end(@child)
}

pub fn Run.close_window(take self) {
  Net.close(@terminal)
  _ = tasks.limit_waits(10s, () => exec.wait_for_end(@child))
}
