// The design is saved as she works, and only over itself.
import tasks
import server/scenarios { HostProcess, becomes_true, main_host, read_file, run_command, write_file }
import ./keyboard { ctrl, ctrl_c, ctrl_q, ctrl_t, ctrl_z, tab }
import ./machine { open_editor, press, read_design, saved_wording, screen, write_design }
import ./main { run_program }
import ./samples { two_letters }

test "the design is saved however the editor ends, and is there next time" with scenarios {
  run_program(() => {
    editor = open_editor("")
    press(editor, "{ctrl_t}Ann~Lee{tab}d", "diamond")
    match each("quit", "interrupt", "terminate", "hang up") {
      "quit" => {
        editor.type_text(ctrl_q)
        expect editor.wait_for_exit(1s) == 0
      }
      "interrupt" => {
        editor.type_text(ctrl_c)
        expect editor.wait_for_exit(1s) == 130
      }
      "terminate" => {
        editor.signal(:term)
        expect editor.wait_for_exit(1s) is not none
      }
      else => {
        editor.signal(:hup)
        expect editor.wait_for_exit(1s) is not none
      }
    }

    reopened = open_editor("card.json")
    press(reopened, "", "diamond, 2.5 mm nib")
    expect screen(reopened).contains("Ann~Lee")
  })
}

test "changes are saved within a second, so a crash doesn't lose them" with scenarios {
  run_program(() => {
    editor = open_editor("a.json")
    editor.type_text("noon")
    _ = tasks.sleep(1s)
    editor.signal(:kill)
    expect saved_wording("a.json") == "noon"
  })
}

// Types keys that go back to the shell. A simulated program runs on when it's suspended, so this
// kills it before an autosave is due.
fn leave_by(editor: HostProcess, keys: Str) {
  editor.type_text(keys)
  _ = tasks.sleep(100ms)
  editor.signal(:kill)
}

test "the design is saved before Ctrl-Z suspends the editor" with scenarios {
  run_program(() => {
    write_design(two_letters("no"))
    leave_by(open_editor("a.json"), "{tab}75{ctrl_z}")
    expect run_command("a.json --print").stdout.contains("75.0 mm wide")
  })
}

test "no control key gives the terminal back while a change is unsaved" with scenarios {
  leaves_screen = "\x1b[?1049l"
  run_program(() => {
    write_design(two_letters("no"))
    original = read_design()
    editor = open_editor("a.json")
    leave_by(editor, each("{tab}d", "{tab}{tab}n4") + ctrl(u8('a' + each(0..26))))
    if editor.terminal_output().contains(leaves_screen) { expect read_file("a.json") != original }
  })
}

test "a file that isn't a design is left alone" with scenarios {
  run_program(() => {
    contents = each("shopping list", "", `{"name": "other"}`, `{"nibs": [0]}`, `{"nibs": [1.234]}`)
    write_file("a.json", contents)
    ended = run_command("a.json")
    expect ended.exit_code == 1 and ended.stderr.contains("can't read the design")
    expect read_file("a.json") == contents
  })
}

test "a file that's spoiled while the editor is open is left alone" with scenarios {
  run_program(() => {
    if each(true, false) { write_design(two_letters("")) }
    editor = open_editor("a.json")
    write_file("a.json", "shopping list")
    press(editor, "noon", "NOT SAVED")
    editor.type_text(ctrl_q)
    expect editor.wait_for_exit(2s) == 1 and read_file("a.json") == "shopping list"
    expect editor.terminal_output().contains("\"wording\": \"noon\"")
  })
}

test "two editors on one file don't overwrite each other" with scenarios {
  run_program(() => {
    write_design(two_letters("no "))
    editors = [open_editor("a.json"), open_editor("a.json")]
    editors[0].type_text("first")
    editors[1].type_text("second")
    expect becomes_true(3s, () => editors.any(editor => screen(editor).contains("NOT SAVED")))

    for editor in editors { editor.type_text(ctrl_q) }
    (winner, loser) = if saved_wording("a.json") == "no first" { (0, 1) } else { (1, 0) }
    wordings = ["no first", "no second"]
    expect editors[winner].wait_for_exit(2s) == 0 and saved_wording("a.json") == wordings[winner]
    expect editors[loser].wait_for_exit(2s) == 1
    expect editors[loser].terminal_output().contains("\"wording\": \"{wordings[loser]}\"")
  })
}

test "a full disk is shown until a save works again" with scenarios {
  run_program(() => {
    editor = open_editor("a.json")
    main_host().edit_disk((edit disk) => disk.free_bytes = 0)
    press(editor, "noon", "NOT SAVED")
    main_host().edit_disk((edit disk) => disk.free_bytes = 1 << 20)
    expect becomes_true(2s, () => not screen(editor).contains("NOT SAVED"))
    expect saved_wording("a.json") == "noon"
  })
}
