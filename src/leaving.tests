// What leaving does if the design's file has changed since it was saved.
import tasks
import server/scenarios { HostProcess, main_host, read_file, write_file }
import ./design_file
import ./keyboard { backspace, ctrl_q, ctrl_t, enter, tab }
import ./machine { Exit, delete_file, leave, open_editor, read_design, saved_wording, write_design }
import ./main { run_program }
import ./samples { two_letters }

// Opens a.json, adds an x to its wording, and waits until that's saved.
fn edit_and_save() -> HostProcess {
  write_design(two_letters("no"))
  editor = open_editor("a.json")
  editor.type_text("x")
  _ = tasks.sleep(1s)
  expect saved_wording("a.json") == "nox"
  editor
}

test "a changed design is written again on leaving, if its file has been deleted" with scenarios {
  run_program(() => {
    editor = edit_and_save()
    delete_file("a.json")
    editor.type_text(ctrl_q)
    expect editor.wait_for_exit(2s) == 0 and saved_wording("a.json") == "nox"
  })
}

test "a changed design is printed on leaving, if its file has been replaced" with scenarios {
  run_program(() => {
    editor = edit_and_save()
    write_file("a.json", `{}`)
    editor.type_text(ctrl_q)
    expect editor.wait_for_exit(2s) == 1 and read_file("a.json") == `{}`
    expect editor.terminal_output().contains(`"wording": "nox"`)
  })
}

// What another program does to the design's file.
type Mishap = untouched | reformatted | deleted | emptied | replaced | reverted | unreadable

fn befall(mishap: Mishap, original: Str) {
  match mishap {
    :untouched => {}
    :reformatted => write_file("a.json", read_design().replace("\n", ""))
    :deleted => delete_file("a.json")
    :emptied => write_file("a.json", "")
    :replaced => write_file("a.json", `{}`)
    :reverted => write_file("a.json", original)
    :unreadable => main_host().edit_disk((edit disk) => disk.denied = ["a.json"])
  }
}

test "a changed design is in its file or printed, whatever befell that and however she leaves"
    with scenarios {
  run_program(() => {
    (editor, mishap, exit) = (edit_and_save(), each(Mishap.all), each(Exit.all))
    befall(mishap, design_file.to_json(two_letters("no")))
    found = read_file("a.json")
    code = leave(editor, exit)

    is_in_file = mishap is :untouched | :reformatted | :deleted
    changed = design_file.to_json(two_letters("nox"))
    expect read_file("a.json") == (found else changed)
    expect editor.terminal_output().replace("\r", "").contains(changed) != is_in_file
    if exit is :ctrl_q {
      expect code == if is_in_file { 0 } else { 1 }
    }

    if exit is :ctrl_c {
      expect code == if is_in_file { 130 } else { 1 }
    }
  })
}

test "leaving writes and prints nothing if the design was never changed" with scenarios {
  run_program(() => {
    write_design(two_letters("no"))
    original = read_design()
    editor = open_editor("a.json")

    // It's an oval already, and the numbers are refused.
    editor.type_text(each("", "{tab}o0{enter}-5{enter}"))
    _ = tasks.sleep(1s)
    befall(each(Mishap.all), original)
    found = read_file("a.json")
    expect leave(editor, :ctrl_q) == 0 and read_file("a.json") == found
    expect not editor.terminal_output().contains(`"wording"`)
  })
}

test "any change counts on leaving, even one that she has undone" with scenarios {
  run_program(() => {
    write_design(two_letters("no"))
    original = read_design()
    editor = open_editor("a.json")
    editor.type_text(
      each(
        "x{backspace}",
        "{ctrl_t}{ctrl_t}",
        "{tab}do",
        "{tab}+-",
        "{tab}do-5{enter}",
        "{tab}{tab}{tab}{tab}  ",
      )
    )
    _ = tasks.sleep(1s)
    delete_file("a.json")
    expect leave(editor, :ctrl_q) == 0 and read_file("a.json") == original
  })
}
