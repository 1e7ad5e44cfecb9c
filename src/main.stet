// coolside [--night N]
//
// Plays the Cool Side Patience on the terminal.
import cli
import io
import screen_io { ScreenIo }
import terminal
import extra/term_ui as ui
import ./app { App }
import ./deal
import ./diary { Diary }
import ./view

// A patience with two-faced pillow cards, for someone who can't sleep.
data Options {
  night: deal.Night?,  // play this deal, and not a random one
}

Options is cli.Cli { night as "--night N" }

// A random night is one of the first few, so that its number is easy to note down.
const random_nights = 99_999

// How long the program has to finish after a signal such as SIGTERM.
const time_to_stop = 5s

// Takes over the terminal, runs the view until it ends, and then puts the terminal back.
fn run_on_screen(edit app: App) -> ui.Ending {
  // full_screen says this of the output, but calls input from a pipe or a file an invalid path.
  if not Terminal.is_terminal(:input) { fail terminal.NoTerminal {} }

  (ending, received) = terminal.full_screen(time_to_stop, screen => with ScreenIo = screen.io() {
    options = ui.Options { uses_mouse: false, uses_alt: false }
    ui.run(edit app, options, (edit draft, edit provider) => with ui.View = edit provider {
      view.show(edit draft)
    })
  })

  // If a signal stopped the program, it exits by that signal once main has returned.
  if received is some(signal) { Signals.exit_with_signal(signal) }
  ending
}

fn main() -> u8 {
  // Play starts with the cards of the night that was asked for, or else of a random one.
  claim before run_on_screen(start) {
    app.is_opened(start, start.night, Diary.new(), none)
      and any cli.read<Options>(_, _, _, _, _) returned asked {
        if asked.night is some(night) { start.night == night } else { 1 <= start.night <= 99_999 }
      }
  }

  options = cli.read<Options>("coolside") catch e { return cli.report(e) }
  night = options.night else u32(1 + Random.below(random_nights))
  var app = App.opened(night, Diary.new())
  ending = run_on_screen(edit app) catch e {
    return io.report(1, "coolside: can't use the terminal: {e}")
  }

  match ending {
    :quit => 0
    :interrupted => 130  // as a shell reports Ctrl-C
  }
}
