// wordshape [FILE]
//
// Fits wording into a shape, for a calligrapher. Her design is saved in FILE as it changes.
import cli
import io
import screen_io { ScreenIo }
import terminal
import extra/term_ui as ui
import ./app { App }
import ./design_file { DesignFile }
import ./view

// Fits wording into an oval, an arch or a diamond, and gives a ruling guide for it.
data Options {
  file: cli.File?,  // where the design is kept (card.json if it's left out)
}

Options is cli.Cli { file as "FILE" }

// How long the program has to finish after a signal such as SIGTERM.
const time_to_stop = 5s
const save_interval = 500ms

type Failure { message: LogLine }
type State { editor: App, file: DesignFile }

// She can go on working after a failure, and the save is tried again.
fn autosave(path: Path, edit state: State) {
  if state.file.needs_saving(state.editor.card) and ui.every("save", save_interval) {
    state.editor.save_problem.clear()
    state.file.save(path, state.editor.card) catch e {
      state.editor.save_problem = "NOT SAVED: {e}"
    }
  }
}

// Takes over the terminal, runs the view until it ends, and then puts the terminal back.
fn run_on_screen(path: Path, edit state: State) -> ui.Ending {
  (ending, received) = terminal.full_screen(time_to_stop, screen => with ScreenIo = screen.io() {
    // With the mouse off, the terminal can select and copy the guide.
    options = ui.Options { uses_mouse: false }
    ui.run(edit state, options, (edit draft, edit provider) => with ui.View = edit provider {
      view.show(edit draft.editor)
      autosave(path, edit draft)
    })
  })

  // If a signal stopped the program, it exits by that signal once main has returned.
  if received is some(signal) { Signals.exit_with_signal(signal) }
  ending
}

fn save_on_exit(path: Path, edit state: State) {
  card = state.editor.card
  if not state.file.needs_saving(card) { return }
  state.file.save(path, card) catch e {
    Console.print(design_file.to_json(card).trim_end())
    fail Failure { message: "can't save the design, so it's printed above: {e}" }
  }
}

fn load(path: Path) -> DesignFile? {
  design_file.load(path) catch e { fail Failure { message: "can't read the design: {e}" } }
}

fn edit_design(path: Path) -> u8 {
  file = load(path) else DesignFile.blank()
  var state = State { editor: App(file.saved), file }
  ending = run_on_screen(path, edit state) catch e {
    save_on_exit(path, edit state)
    fail Failure { message: "can't use the terminal: {e}" }
  }

  save_on_exit(path, edit state)
  match ending {
    :quit => 0
    :interrupted => 130  // as a shell reports Ctrl-C
  }
}

fn main() -> u8 {
  options = cli.read<Options>("wordshape") catch e { return cli.report(e) }
  path: Path = if options.file is some(file) { file.path() } else { "card.json" }
  edit_design(path) catch failure { io.report(1, "wordshape: {failure.message}") }
}
