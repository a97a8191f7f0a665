// wordshape [FILE] [--guide FILE] [--print]
//
// Fits wording into a shape, for a calligrapher. Her design is saved in FILE as it changes.
import cli
import io
import screen_io { ScreenIo }
import sockets
import system
import tasks
import terminal
import extra/term_ui as ui
import ./app { App }
import ./design { Design }
import ./design_file { DesignFile }
import ./guide
import ./guide_queue { GuideQueue, Paths }
import ./keys
import ./plan
import ./planner { Answer, Board, Planner }
import ./view

// Fits wording into an oval, an arch or a diamond, and gives a ruling guide for it.
data Options {
  file: cli.File?,   // where the design is kept (card.json if it's left out)
  guide: cli.File?,  // where Ctrl-G saves the ruling guide (ruling-guide.txt if it's left out)
  print: Bool,       // print the ruling guide, and don't open the editor
}
  where not (print and guide is not none),
    "--guide is only for the editor, and --print writes to standard output"

Options is cli.Cli { file as "FILE", guide as "--guide FILE" }

// No file is written but the design and the guide, and neither unless the design could be read.
claim never uses files except [files.read, DesignFile.save, GuideQueue.save_first]
claim before DesignFile.save(_, _, _) { design_file.load returned _ }
claim before GuideQueue.save_first(_, _, _) { design_file.load returned _ }

// How long the program has to finish after a signal such as SIGTERM. It may still owe her a guide,
// whose layout has no limit.
const time_to_stop = forever
const save_interval = 500ms

type Failure { message: LogLine }
type State { editor: App, file: DesignFile }

// She can go on working after a failure, and the save is tried again.
fn save_changes(path: Path, edit state: State) {
  if not state.file.needs_saving(state.editor.card()) { return }
  state.editor.save_problem.clear()
  state.file.save(path, state.editor.card()) catch e {
    state.editor.save_problem = "NOT SAVED: {e}"
  }
}

fn autosave(path: Path, edit state: State) {
  if state.file.needs_saving(state.editor.card()) and ui.every("save", save_interval) {
    save_changes(path, edit state)
  }
}

// Does the part of a key's job that reaches beyond the editor.
fn follow_up(path: Path, edit state: State, wanted: keys.FollowUp) {
  // Ctrl-G notes the design as it is at that key.
  spec editor = old state.editor
  claim if wanted is :save_guide {
    state.editor.guides.owed == editor.guides.owed + [editor.draft.card]
  }

  match wanted {
    :save_guide => {
      // A new design needs its file first, or the guide couldn't tell that it has the same path.
      save_changes(path, edit state)
      state.editor.guides.ask(state.editor.card())
    }
    :suspend => save_changes(path, edit state)  // No timer runs while the editor is suspended.
    :quit => ui.quit()
    :nothing | :pass_on => {}
  }
}

// Takes the planner's latest answer, saves any guide that was waiting for it, and asks for the
// next. A guide that she has asked for comes before the screen.
fn catch_up(paths: Paths, edit editor: App) {
  editor.answer = Planner.latest()
  if editor.answer is some(answer) { editor.guides.save_due(paths, answer) }
  Planner.ask(editor.guides.owed.first() else editor.card())
}

// Takes over the terminal, runs the view until it ends, and then puts the terminal back.
fn run_on_screen(paths: Paths, edit state: State) -> ui.Ending {
  (ending, received) = terminal.full_screen(time_to_stop, screen => with ScreenIo = screen.io() {
    // With the mouse off, the terminal can select and copy the guide.
    options = ui.Options { uses_mouse: false, redraw_on: planner.answered, frame_interval: 0ms }
    ui.run(edit state, options, (edit current, edit provider) => with ui.View = edit provider {
      catch_up(paths, edit current.editor)
      wanted = keys.listen(edit current.editor)
      follow_up(paths.design, edit current, wanted)
      view.show(edit current.editor)
      autosave(paths.design, edit current)
    })
  })

  // If a signal stopped the program, it exits by that signal once main has returned.
  if received is some(signal) { Signals.exit_with_signal(signal) }
  ending
}

fn save_on_exit(path: Path, edit state: State) {
  // A design that she has changed is found in its file, or else saved there, or else printed.
  spec editor = old state.editor
  claim if editor.draft.has_changed and succeeds {
    (any design_file.holds(from, held) returned true { from == path and held == editor.draft.card })
      or any DesignFile.save(_, to, saved) returned _ { to == path and saved == editor.draft.card }
  }

  claim if fails {
    Console.print(design_file.to_json(editor.draft.card).trim_end()) called
  }

  card = state.editor.card()
  is_at_risk = state.file.needs_saving(card)
    or (state.editor.draft.has_changed and not design_file.holds(path, card))
  if not is_at_risk { return }
  state.file.save(path, card) catch e {
    Console.print(design_file.to_json(card).trim_end())
    fail Failure { message: "can't save the design, so it's printed above: {e}" }
  }
}

// The design comes first, since it needn't wait. A signal can't cut this short.
fn close_editor(paths: Paths, edit state: State) {
  claim save_on_exit called and GuideQueue.finish called
  claim before GuideQueue.finish { save_on_exit called }

  sockets.ignore_signals([:term, :int, :hup], () => {
    save_on_exit(paths.design, edit state) catch e {
      state.editor.guides.finish(paths, state.editor.card())
      fail e
    }

    state.editor.guides.finish(paths, state.editor.card())
  })
}

fn load(path: Path) -> DesignFile? {
  design_file.load(path) catch e { fail Failure { message: "can't read the design: {e}" } }
}

fn edit_design(paths: Paths) -> u8 {
  claim after run_on_screen returned _ { save_on_exit called and GuideQueue.finish called }
  claim after run_on_screen failed _ { save_on_exit called and GuideQueue.finish called }

  // A layout can take minutes, so the task that reads her keys and saves them never makes one.
  claim plan.make never called

  file = load(paths.design) else DesignFile.blank()
  var state = State { editor: App(file.saved), file }
  ending = run_on_screen(paths, edit state) catch e {
    close_editor(paths, edit state)
    fail Failure { message: "can't use the terminal: {e}" }
  }

  close_editor(paths, edit state)
  match ending {
    :quit => 0
    :interrupted => 130  // as a shell reports Ctrl-C
  }
}

fn edit_beside_planner(paths: Paths, work_out: concurrent fn(Design) -> Frozen<Answer>?) -> u8 {
  with Planner = Board() {
    tasks.cancel_when(() => edit_design(paths), () => planner.work(work_out))
  }
}

// Exits with 3 if the guide has an overflow, so that a script doesn't take it for a fit.
fn print_guide(path: Path) -> u8 {
  claim never uses files except [files.read]
  claim if succeeds {
    any load(from) returned found {
      from == path
        and found is some(file)
        and plan.make(file.saved) is :planned(made)
        and io.printed() == guide.text(made).bytes
        and (result == 0) == made.layout.overflow.is_empty()
    }
  }

  file = load(path) else fail Failure { message: "there's no design in {path}" }
  outcome = plan.make(file.saved)
  :planned(made) = outcome
    else fail Failure { message: system.unquoted_line(guide.verdict(outcome)) }
  io.write_stdout(guide.text(made)) catch e { fail Failure { message: "output was lost: {e}" } }
  if made.layout.overflow.is_empty() { 0 } else { 3 }
}

fn main() -> u8 {
  options = cli.read<Options>("wordshape") catch e { return cli.report(e) }
  paths = Paths {
    design: if options.file is some(file) { file.path() } else { "card.json" },
    guide: if options.guide is some(file) { file.path() } else { "ruling-guide.txt" },
  }

  {
    if options.print { return print_guide(paths.design) }
    edit_beside_planner(paths, planner.on_another_thread)
  } catch failure {
    io.report(1, "wordshape: {failure.message}")
  }
}
