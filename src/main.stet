// chronicler [WORLD]
//
// Runs a map of invented realms on the terminal until the user quits.
import cli
import io
import screen_io { ScreenIo }
import terminal
import extra/term_ui as ui
import ./app { App }
import ./history { History }
import ./view

// Runs a map of invented realms, and writes their history.
data Options {
  world: u32?,  // the world's number, which is random if it's left out
}

Options is cli.Cli { world as "WORLD" }

// How long the program has to finish after a signal such as SIGTERM.
const time_to_stop = 5s

// Takes over the terminal, runs the view until it ends, and then puts the terminal back.
fn run_on_screen(edit app: App) -> ui.Ending {
  (ending, received) = terminal.full_screen(time_to_stop, screen => with ScreenIo = screen.io() {
    ui.run_without_undo((edit provider) => with ui.View = edit provider { view.show(edit app) })
  })

  // If a signal stopped the program, it exits by that signal once main has returned.
  if received is some(signal) { Signals.exit_with_signal(signal) }
  ending
}

fn main() -> u8 {
  options = cli.read<Options>("chronicler") catch e { return cli.report(e) }
  var app = App(History(options.world else u32(1 + Random.below(999_999))))
  ending = run_on_screen(edit app) catch e {
    return io.report(1, "chronicler: can't use the terminal: {e}")
  }

  match ending {
    :quit => 0
    :interrupted => 130  // as a shell reports Ctrl-C
  }
}
