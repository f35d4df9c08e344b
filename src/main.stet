// one-cook [RECIPES [RUNNING_ORDER]]
//
// Edits a page of recipes beside the plan for cooking them together.
import cli
import io
import screen_io { ScreenIo }
import terminal
import extra/term_ui as ui
import ./app { App }
import ./saving { Paths, Saver }
import ./storage { OrderFile, PageFile }
import ./view { Screen }

// Files are only written by the two functions that check what they replace.
claim never uses files except [files.read, PageFile.save, OrderFile.save]

// Weaves several recipes into one timed plan.
data Options {
  recipes: cli.File?,        // the page, which is saved as you type (default: recipes.txt)
  running_order: cli.File?,  // where Ctrl-S saves the plan (default: running-order.txt)
}

Options is cli.Cli { recipes as "RECIPES", running_order as "RUNNING_ORDER" }

// How long the program has to finish after a signal such as SIGTERM.
const time_to_stop = 5s

type State { app: App, screen: Screen, saver: Saver }

// Takes over the terminal, runs the view until it ends, and then puts the terminal back.
fn run_on_screen(paths: Paths, edit state: State) -> ui.Ending {
  // With the mouse off, the terminal's own selecting and copying still work.
  options = ui.Options { uses_mouse: false }
  (ending, received) = terminal.full_screen(time_to_stop, screen => with ScreenIo = screen.io() {
    ui.run(edit state, options, (edit draft, edit provider) => with ui.View = edit provider {
      draft.saver.handle_events(paths, draft.app, edit draft.screen)
      view.show(edit draft.app, edit draft.screen)
    })
  })

  // If a signal stopped the program, it exits by that signal once main has returned.
  if received is some(signal) { Signals.exit_with_signal(signal) }
  ending
}

fn main() -> u8 {
  // However the screen ends, the page is then either saved or printed.
  claim after run_on_screen returned _ {
    Saver.save_on_leaving returned none or Console.print called
  }

  claim after run_on_screen failed _ { Saver.save_on_leaving returned none or Console.print called }

  options = cli.read<Options>("one-cook") catch e { return cli.report(e) }
  paths = Paths {
    page: if options.recipes is some(file) { file.path() } else { "recipes.txt" },
    running_order: if options.running_order is some(file) {
      file.path()
    } else {
      "running-order.txt"
    },
  }

  file = PageFile.load(paths.page) catch e { return io.report(1, "one-cook: {e}") }
  opened = App.new(file.saved)
  var state = State { saver: Saver.new(file, opened), app: opened, screen: Screen.new() }
  exit_code: u8 = match run_on_screen(paths, edit state) {
    :quit => 0
    :interrupted => 130  // as a shell reports Ctrl-C
  } catch e {
    io.report(1, "one-cook: can't use the terminal: {e}")
  }

  // However the screen ended, the last keys have to be kept somewhere.
  if state.saver.save_on_leaving(paths, state.app) is some(problem) {
    Console.print(state.app.text)
    io.print_error("one-cook: {problem}. It's printed above.")
    return 1
  }

  exit_code
}
