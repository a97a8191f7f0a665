// Adds a sentence to a wording that takes seconds to lay out, in the built program, and checks that
// it's saved however she leaves.
import exec
import io
import net
import tasks
import extra/tui

const ctrl_g = "\x07"
const ctrl_q = "\x11"
const sentence = " Zachary and family send their love and best wishes to you both"

type Editor { child: exec.Child, screen: tui.Pane }

fn program() -> Setting { Env.get("PROGRAM") else panic("PROGRAM isn't set") }

fn Editor.new() -> Editor {
  wording = List.filled_by(8400, at => "{at + 1}").join(" ") + `\nAnn`.repeat(200)
  io.save(
    "card.json",
    """
      \{
        "wording": "{wording}",
        "shape": \{"outline": "oval", "width": 5000, "height": 5000},
        "hand": \{"borrows_sample": true}
      }
      """,
  )

  options = exec.Start {
    input: :terminal,
    output: :terminal,
    error: :terminal,
    rows: 24,
    columns: 80,
    input_permit: exec.any_input(),
  }

  :started(child) = exec.start("{program()}", options) else panic("it didn't start")
  var editor = Editor { child, screen: tui.Pane.new(80, 24, 0) }
  for _ in 0..300 {
    editor.watch(100ms)
    if editor.screen.frame(0).text().contains("Ctrl-Q") { return editor }
  }

  panic("it didn't open")
}

fn Editor.terminal(self) -> net.ConnId {
  Exec.stream(@child, :input) else panic("it has no terminal")
}

// Plays the program's output on the screen for this long, or until it ends.
fn Editor.watch(edit self, time: Duration) {
  terminal = @terminal()
  tasks.limit_waits(time, () => {
    while (terminal.next() catch _ { none }) is some(output) { _ = @screen.push(output) }
  })
}

fn Editor.press(edit self, keys: Str, per_second: Int) {
  for key in keys.bytes {
    @terminal().add([key])
    @watch(1s / per_second)
  }
}

fn Editor.check_ending(take self, time: Duration, expected: exec.StopResult) {
  @watch(time)
  if tasks.limit_waits(1s, () => exec.wait_for_end(@child)) != expected {
    panic("it didn't end as it should within {time}")
  }

  check_saved()
}

fn check_saved() {
  if not io.read_text("card.json").contains("Ann{sentence}\"") { panic("her typing isn't saved") }
}

fn saves_as_she_types() {
  var editor = Editor()
  editor.press(sentence, per_second: 6)
  editor.watch(2s)
  check_saved()
  _ = Exec.signal(editor.child, :term, false)
  editor.check_ending(3s, :killed(15))
}

fn quits_without_the_layout() {
  var editor = Editor()
  editor.press("{sentence}{ctrl_q}", per_second: 30)
  editor.check_ending(3s, :exited(0))
}

fn quits_with_the_guide() {
  var editor = Editor()
  editor.press("{sentence}{ctrl_g}{ctrl_q}", per_second: 30)
  editor.check_ending(60s, :exited(0))
  if io.read_text("ruling-guide.txt") != exec.output("{program()} --print") {
    panic("the guide isn't for all that she typed")
  }
}

fn main() {
  saves_as_she_types()
  quits_without_the_layout()
  quits_with_the_guide()
}
