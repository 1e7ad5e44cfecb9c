// Starts the built program, PROGRAM, on a terminal but with its input from somewhere else. It has
// to say that there's no terminal to read keys from, and exit with 1.
import exec
import settings
import tasks

const expected =
  "coolside: can't use the terminal: there's no terminal to read keys from or to draw on\n"

fn check_refusal(input: exec.Stdio) {
  program = settings.program("PROGRAM") else panic("PROGRAM isn't set")
  options = exec.Start { input, output: :terminal, error: :pipe, input_permit: exec.any_input() }
  :started(child) = exec.start(program, options) else panic("it didn't start")
  errors = Exec.stream(child, :error) else panic("it has no standard error")

  var said = List<u8>()
  while tasks.limit_waits(10s, () => errors.next()) is some(piece) { said.extend(piece) }
  if said != expected.bytes { panic("it said {said.utf8_lossy()}") }
  if not exec.wait_for_end(child) is :exited(1) { panic("it didn't exit with 1") }
}

fn main() {
  check_refusal(:pipe)
  check_refusal(:discard)
}
