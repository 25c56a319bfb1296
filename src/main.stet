// chronicler [WORLD] [--folder DIR]
//
// Runs a map of invented realms on the terminal until the user quits.
import cli
import io
import screen_io { ScreenIo }
import system
import terminal
import extra/term_ui as ui
import ./app { App }
import ./history { History }
import ./saves
import ./view

// Runs a map of invented realms, and writes their history. Press ? for the keys.
data Options {
  world: u32?,        // which world to run, from where it was saved if it was; random by default
  folder: cli.File?,  // where histories are saved; chronicles by default
}

Options is cli.Cli { world as "WORLD", folder as "--folder DIR" }

// How long the program has to finish after a signal such as SIGTERM.
const time_to_stop = 5s

// Takes over the terminal, runs the view until it ends, and then puts the terminal back.
fn run_on_screen(edit app: App, folder: Path) -> ui.Ending {
  (ending, received) = terminal.full_screen(time_to_stop, screen => with ScreenIo = screen.io() {
    // `ui.run` would copy the whole history for every key and every year.
    ui.run_without_undo((edit provider) => with ui.View = edit provider {
      view.show(
        edit app,
        (history, later_years) => saves.save(folder, history, later_years),
        (history, realm) => saves.write_handout(folder, history, realm),
      )
    })
  })

  // If a signal stopped the program, it exits by that signal once main has returned.
  if received is some(signal) { Signals.exit_with_signal(signal) }
  ending
}

fn open(folder: Path, seed: u32) -> App {
  saved = saves.load(folder, seed) else return App(History(seed))
  year = saved.year()
  App(saved, saved_year: year)
}

fn farewell(app: App, folder: Path) -> Text {
  seed = app.present.seed
  saved = if app.saved_year == 0 {
    "isn't saved"
  } else {
    "is saved up to year {app.saved_year}, in {saves.manuscript_path(folder, seed).display()}"
  }

  "World {seed} reached year {app.present.year()}, and {saved}."
}

fn main() -> u8 {
  options = cli.read<Options>("chronicler") catch e { return cli.report(e) }
  folder: Path = if options.folder is some(given) { given.path() } else { "chronicles" }
  var app = open(folder, options.world else u32(1 + Random.below(999_999))) catch problem {
    return io.report(1, "chronicler: can't load {system.unquoted_line(problem.message)}")
  }

  ending = run_on_screen(edit app, folder) catch e {
    return io.report(1, "chronicler: can't use the terminal: {e}")
  }

  // A world's number is enough to live its years again, so even an unsaved one isn't lost.
  Console.print(farewell(app, folder))
  match ending {
    :quit => 0
    :interrupted => 130  // as a shell reports Ctrl-C
  }
}
