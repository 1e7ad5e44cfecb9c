// coolside [--night N] [--diary FILE]
//
// Plays the Cool Side Patience on the terminal.
import cli
import io
import screen_io { ScreenIo }
import settings
import system
import terminal
import extra/term_ui as ui
import ./app { App }
import ./deal { Night }
import ./diary { Diary, Trouble }
import ./game
import ./saving { OpenDiary }
import ./view
import ./words

// A patience with two-faced pillow cards, for someone who can't sleep.
data Options {
  night: Night?,     // open this night, and not the one that you left
  diary: cli.File?,  // keep the diary in this file, and not in ~/.coolside
}

Options is cli.Cli { night as "--night N", diary as "--diary FILE" }

// A random night is one of the first few, so that its number is easy to note down.
const random_nights = 99_999

// How long the program has to finish after a signal such as SIGTERM.
const time_to_stop = 5s

// Returns none if there's no home folder to look in.
fn diary_path(options: Options) -> Path? {
  if options.diary is some(file) { return file.path() }
  settings.path("HOME/.coolside") catch _ { none }
}

// Opens the night that was asked for, or else the diary's, or else a random one.
fn first_night(asked: Night?, take kept: Diary, trouble: Trouble?) -> App {
  claim app.is_opened(result, result.night, old kept, trouble)
  claim match asked else (old kept).night_to_resume() {
    some(night) => result.night == night
    none => 1 <= result.night <= 99_999
  }

  night = asked else kept.night_to_resume() else u32(1 + Random.below(random_nights))
  App.opened(night, kept, trouble)
}

// Takes over the terminal, runs the view until it ends, and then puts the terminal back.
fn run_on_screen(edit state: App) -> ui.Ending {
  (ending, received) = terminal.full_screen(time_to_stop, screen => with ScreenIo = screen.io() {
    options = ui.Options { uses_mouse: false, uses_alt: false }
    ui.run(edit state, options, (edit draft, edit provider) => with ui.View = edit provider {
      night_before = draft.night
      view.show(edit draft)

      // Nothing is painted until this closure returns, so a change is saved before it's shown.
      saving.save(edit draft, is_opening: draft.night != night_before)
    })
  })

  // If a signal stopped the program, it exits by that signal once main has returned.
  if received is some(signal) { Signals.exit_with_signal(signal) }
  ending
}

fn play(options: Options) -> ui.Ending {
  // This comes first, so that a night that's never on the screen isn't put in the diary.
  if not (Terminal.is_terminal(:input) and Terminal.is_terminal(:output)) {
    fail terminal.NoTerminal {}
  }

  path = diary_path(options)
  (slot, kept, trouble) = saving.open(path)
  var state = first_night(options.night, kept, trouble)
  ending = with OpenDiary = slot {
    saving.save(edit state, is_opening: true)
    run_on_screen(edit state)
  }

  if state.trouble is some(reason) {
    name = path?.display() else "$HOME/.coolside"
    Log.line("coolside: {system.unquoted_line("{name}: {words.not_saving(reason)}")}")
  }

  ending
}

pub fn main() -> u8 {
  // Play starts with the cards of the night that was asked for, or else the diary's or a random
  // one.
  claim before run_on_screen(state) {
    game.first_layout(state.game) == deal.for_night(state.night)
      and state.held is none
      and any cli.read<Options>(_, _, _, _, _) returned options {
        any first_night(asked, _, _) returned first {
          asked == options.night and state.night == first.night
        }
      }
  }

  options = cli.read<Options>("coolside") catch e { return cli.report(e) }
  ending = play(options) catch e { return io.report(1, "coolside: can't use the terminal: {e}") }
  match ending {
    :quit => 0
    :interrupted => 130  // as a shell reports Ctrl-C
  }
}
