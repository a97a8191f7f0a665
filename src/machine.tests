// What she does at a simulated machine, for the tests that run the whole program on one.
import json
import extra/tui
import server/scenarios {
  HostProcess, becomes_true, main_host, read_file, start_command, write_file,
}
import ./design { Design }
import ./design_file
import ./keyboard { ctrl_c, ctrl_q }

pub fn screen(editor: HostProcess) -> Text {
  var pane = tui.Pane.new(80, 24, 0)
  _ = pane.push(editor.terminal_output().bytes)
  pane.frame(0).text()
}

// Types the keys, and waits for the screen to show the text.
pub fn press(editor: HostProcess, keys: Str, expected: Str) {
  editor.type_text(keys)
  expect becomes_true(2s, () => screen(editor).contains(expected))
}

pub fn open_editor(arguments: Str) -> HostProcess {
  editor = start_command(arguments, has_terminal: true)
  press(editor, "", "Ctrl-Q")
  editor
}

pub type Exit = ctrl_q | ctrl_c | terminate | hang_up | end_of_input

pub fn ask_to_leave(editor: HostProcess, exit: Exit) {
  match exit {
    :ctrl_q => editor.type_text(ctrl_q)
    :ctrl_c => editor.type_text(ctrl_c)
    :terminate => editor.signal(:term)
    :hang_up => editor.signal(:hup)
    :end_of_input => editor.close_input()
  }
}

// Returns the exit code.
pub fn leave(editor: HostProcess, exit: Exit) -> Int {
  ask_to_leave(editor, exit)
  editor.wait_for_exit(2s) else panic("the editor didn't end")
}

pub fn write_design(card: Design, path: Str = "a.json") {
  write_file(path, design_file.to_json(card))
}

pub fn read_design() -> Text { read_file("a.json") else panic("there's no design yet") }

pub fn saved_wording(path: Str) -> Text? { json.decode_saved<Design>(try read_file(path)).wording }

pub fn delete_file(path: Str) {
  main_host().edit_disk((edit disk) => disk.files.retain((name, _) => name != path))
  expect read_file(path) is none
}
