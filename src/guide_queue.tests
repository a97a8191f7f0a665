// Ctrl-G, when the guide has to wait for its layout.
import tasks
import server/scenarios { becomes_true, read_file, write_file }
import ./keyboard { ctrl_g, ctrl_q, escape, tab }
import ./machine { Exit, ask_to_leave, leave, press, saved_wording, screen }
import ./main { open_slow_editor, run_with_slow_layout, slow_layout }
import ./samples { guide_for, two_letters }

test "every way of leaving saves the design at once, and waits for her guide" with scenarios {
  run_with_slow_layout(() => {
    editor = open_slow_editor()
    press(editor, " on{ctrl_g} noon", "no on noon")
    expect screen(editor).contains("The guide isn't saved yet.")
    ask_to_leave(editor, each(Exit.all))
    expect editor.wait_for_exit(1s) is none and saved_wording("a.json") == "no on noon"

    if each(false, true) { editor.signal(each(:term, :int, :hup)) }
    expect editor.wait_for_exit(slow_layout) is not none
    expect read_file("guide.txt") == guide_for(two_letters("no on"))
  })
}

test "a signal that comes while her guide is being saved doesn't lose it" with scenarios {
  run_with_slow_layout(() => {
    editor = open_slow_editor()
    editor.type_text("o{ctrl_g}")
    _ = tasks.sleep(slow_layout + 1ms * each(-2..20))
    expect leave(editor, :terminate) != 0
      and read_file("guide.txt") == guide_for(two_letters("noo"))
  })
}

test "leaving waits for her guide even if the design can't be saved" with scenarios {
  run_with_slow_layout(() => {
    editor = open_slow_editor()
    write_file("a.json", "shopping list")
    editor.type_text(" on{ctrl_g}{ctrl_q}")
    expect editor.wait_for_exit(slow_layout + 1s) == 1
    expect read_file("guide.txt") == guide_for(two_letters("no on"))
  })
}

test "she's told if a guide that leaving waited for can't be saved" with scenarios {
  run_with_slow_layout(() => {
    editor = open_slow_editor()
    write_file("guide.txt", "shopping list")
    editor.type_text("{ctrl_g}{ctrl_q}")
    expect editor.wait_for_exit(slow_layout + 1s) == 0
    expect editor.terminal_output().contains("The guide wasn't saved")
  })
}

test "a guide that's for an earlier design says so" with scenarios {
  run_with_slow_layout(() => {
    editor = open_slow_editor()
    editor.type_text("{ctrl_g} on")
    _ = tasks.sleep(slow_layout)
    press(editor, "", "in guide.txt\nYou've changed the design since that Ctrl-G.")
  })
}

test "what became of a guide stays on the screen, if she went on while it waited" with scenarios {
  run_with_slow_layout(() => {
    editor = open_slow_editor()
    write_file("guide.txt", "shopping list")
    editor.type_text("{ctrl_g}{tab}")
    _ = tasks.sleep(slow_layout + 1s)
    press(editor, "d", "mm diamond")
    expect screen(editor).contains("The guide wasn't saved")

    editor.type_text(each(escape, ctrl_g))
    expect becomes_true(1s, () => not screen(editor).contains("The guide wasn't saved"))
  })
}

test "she isn't told that a guide is saved while a later one is owed" with scenarios {
  run_with_slow_layout(() => {
    editor = open_slow_editor()
    editor.type_text("{ctrl_g} on{ctrl_g}")
    _ = tasks.sleep(slow_layout + 1s)
    expect read_file("guide.txt") == guide_for(two_letters("no"))
      and not screen(editor).contains("Saved")

    _ = tasks.sleep(slow_layout)
    expect read_file("guide.txt") == guide_for(two_letters("no on"))
      and screen(editor).contains("Saved")
  })
}
