// These tests run the real main on a simulated machine.
import file_details
import json
import random
import sim
import system { FakeDisk }
import tasks
import extra/tui
import server/scenarios {
  HostProcess, becomes_true, main_host, read_file, start_command, write_file, run_command,
}
import ./jobs { Job }
import ./keyboard {
  backspace, ctrl, ctrl_c, ctrl_g, ctrl_q, ctrl_t, ctrl_z, end, enter, escape, paste, shift_tab,
  tab, up,
}
import ./samples { guide_for, two_letters }

// From the Wording page of a design that has just been opened.
const to_hang_percent = "{tab}{tab}{tab}{end}"
const to_large_times = "{to_hang_percent}{up}"

fn screen(editor: HostProcess) -> Text {
  var pane = tui.Pane.new(80, 24, 0)
  _ = pane.push(editor.terminal_output().bytes)
  pane.frame(0).text()
}

// Types the keys, and waits for the screen to show the text.
fn press(editor: HostProcess, keys: Str, expected: Str) {
  editor.type_text(keys)
  expect becomes_true(2s, () => screen(editor).contains(expected))
}

fn open_editor(arguments: Str) -> HostProcess {
  editor = start_command(arguments, has_terminal: true)
  press(editor, "", "Ctrl-Q")
  editor
}

// Types keys that go back to the shell. A simulated program runs on when it's suspended, so this
// kills it before an autosave is due.
fn leave_by(editor: HostProcess, keys: Str) {
  editor.type_text(keys)
  _ = tasks.sleep(100ms)
  editor.signal(:kill)
}

fn delete_file(path: Str) {
  main_host().edit_disk((edit disk) => disk.files.retain((name, _) => name != path))
  expect read_file(path) is none
}

fn write_design(card: Design, path: Str = "a.json") { write_file(path, design_file.to_json(card)) }

fn read_design() -> Text { read_file("a.json") else panic("there's no design yet") }

fn saved_wording(path: Str) -> Text? { json.decode_saved<Design>(try read_file(path)).wording }

test "the design is saved however the editor ends, and is there next time" with scenarios {
  scenarios.run(main, autostart: false, () => {
    editor = open_editor("")
    press(editor, "{ctrl_t}Ann~Lee{tab}d", "diamond")
    match each("quit", "interrupt", "terminate", "hang up") {
      "quit" => {
        editor.type_text(ctrl_q)
        expect editor.wait_for_exit(1s) == 0
      }
      "interrupt" => {
        editor.type_text(ctrl_c)
        expect editor.wait_for_exit(1s) == 130
      }
      "terminate" => {
        editor.signal(:term)
        expect editor.wait_for_exit(1s) is not none
      }
      else => {
        editor.signal(:hup)
        expect editor.wait_for_exit(1s) is not none
      }
    }

    reopened = open_editor("card.json")
    press(reopened, "", "diamond, 2.5 mm nib")
    expect screen(reopened).contains("Ann~Lee")
  })
}

test "changes are saved within a second, so a crash doesn't lose them" with scenarios {
  scenarios.run(main, autostart: false, () => {
    editor = open_editor("a.json")
    editor.type_text("noon")
    _ = tasks.sleep(1s)
    editor.signal(:kill)
    expect saved_wording("a.json") == "noon"
  })
}

test "the design is saved before Ctrl-Z suspends the editor" with scenarios {
  scenarios.run(main, autostart: false, () => {
    write_design(two_letters("no"))
    leave_by(open_editor("a.json"), "{tab}75{ctrl_z}")
    expect run_command("a.json --print").stdout.contains("75.0 mm wide")
  })
}

test "no control key gives the terminal back while a change is unsaved" with scenarios {
  leaves_screen = "\x1b[?1049l"
  scenarios.run(main, autostart: false, () => {
    write_design(two_letters("no"))
    original = read_design()
    editor = open_editor("a.json")
    leave_by(editor, each("{tab}d", "{tab}{tab}n4") + ctrl(u8('a' + each(0..26))))
    if editor.terminal_output().contains(leaves_screen) { expect read_file("a.json") != original }
  })
}

test "a file that isn't a design is left alone" with scenarios {
  scenarios.run(main, autostart: false, () => {
    contents = each("shopping list", "", `{"name": "other"}`, `{"nibs": [0]}`, `{"nibs": [1.234]}`)
    write_file("a.json", contents)
    ended = run_command("a.json")
    expect ended.exit_code == 1 and ended.stderr.contains("can't read the design")
    expect read_file("a.json") == contents
  })
}

test "a file that's spoiled while the editor is open is left alone" with scenarios {
  scenarios.run(main, autostart: false, () => {
    if each(true, false) { write_design(two_letters("")) }
    editor = open_editor("a.json")
    write_file("a.json", "shopping list")
    press(editor, "noon", "NOT SAVED")
    editor.type_text(ctrl_q)
    expect editor.wait_for_exit(2s) == 1 and read_file("a.json") == "shopping list"
    expect editor.terminal_output().contains("\"wording\": \"noon\"")
  })
}

// Opens a.json, adds an x to its wording, and waits until that's saved.
fn edit_and_save() -> HostProcess {
  write_design(two_letters("no"))
  editor = open_editor("a.json")
  editor.type_text("x")
  _ = tasks.sleep(1s)
  expect saved_wording("a.json") == "nox"
  editor
}

test "a changed design is written again on leaving, if its file has been deleted" with scenarios {
  scenarios.run(main, autostart: false, () => {
    editor = edit_and_save()
    delete_file("a.json")
    editor.type_text(ctrl_q)
    expect editor.wait_for_exit(2s) == 0 and saved_wording("a.json") == "nox"
  })
}

test "a changed design is printed on leaving, if its file has been replaced" with scenarios {
  scenarios.run(main, autostart: false, () => {
    editor = edit_and_save()
    write_file("a.json", `{}`)
    editor.type_text(ctrl_q)
    expect editor.wait_for_exit(2s) == 1 and read_file("a.json") == `{}`
    expect editor.terminal_output().contains(`"wording": "nox"`)
  })
}

type Exit = ctrl_q | ctrl_c | terminate | hang_up | end_of_input

// What another program does to the design's file.
type Mishap = untouched | reformatted | deleted | emptied | replaced | reverted | unreadable

fn befall(mishap: Mishap, original: Str) {
  match mishap {
    :untouched => {}
    :reformatted => write_file("a.json", read_design().replace("\n", ""))
    :deleted => delete_file("a.json")
    :emptied => write_file("a.json", "")
    :replaced => write_file("a.json", `{}`)
    :reverted => write_file("a.json", original)
    :unreadable => main_host().edit_disk((edit disk) => disk.denied = ["a.json"])
  }
}

fn ask_to_leave(editor: HostProcess, exit: Exit) {
  match exit {
    :ctrl_q => editor.type_text(ctrl_q)
    :ctrl_c => editor.type_text(ctrl_c)
    :terminate => editor.signal(:term)
    :hang_up => editor.signal(:hup)
    :end_of_input => editor.close_input()
  }
}

// Returns the exit code.
fn leave(editor: HostProcess, exit: Exit) -> Int {
  ask_to_leave(editor, exit)
  editor.wait_for_exit(2s) else panic("the editor didn't end")
}

test "a changed design is in its file or printed, whatever befell that and however she leaves"
    with scenarios {
  scenarios.run(main, autostart: false, () => {
    (editor, mishap, exit) = (edit_and_save(), each(Mishap.all), each(Exit.all))
    befall(mishap, design_file.to_json(two_letters("no")))
    found = read_file("a.json")
    code = leave(editor, exit)

    is_in_file = mishap is :untouched | :reformatted | :deleted
    changed = design_file.to_json(two_letters("nox"))
    expect read_file("a.json") == (found else changed)
    expect editor.terminal_output().replace("\r", "").contains(changed) != is_in_file
    if exit is :ctrl_q {
      expect code == if is_in_file { 0 } else { 1 }
    }

    if exit is :ctrl_c {
      expect code == if is_in_file { 130 } else { 1 }
    }
  })
}

test "leaving writes and prints nothing if the design was never changed" with scenarios {
  scenarios.run(main, autostart: false, () => {
    write_design(two_letters("no"))
    original = read_design()
    editor = open_editor("a.json")

    // It's an oval already, and the numbers are refused.
    editor.type_text(each("", "{tab}o0{enter}-5{enter}"))
    _ = tasks.sleep(1s)
    befall(each(Mishap.all), original)
    found = read_file("a.json")
    expect leave(editor, :ctrl_q) == 0 and read_file("a.json") == found
    expect not editor.terminal_output().contains(`"wording"`)
  })
}

test "any change counts on leaving, even one that she has undone" with scenarios {
  scenarios.run(main, autostart: false, () => {
    write_design(two_letters("no"))
    original = read_design()
    editor = open_editor("a.json")
    editor.type_text(
      each(
        "x{backspace}",
        "{ctrl_t}{ctrl_t}",
        "{tab}do",
        "{tab}+-",
        "{tab}do-5{enter}",
        "{tab}{tab}{tab}{tab}  ",
      )
    )
    _ = tasks.sleep(1s)
    delete_file("a.json")
    expect leave(editor, :ctrl_q) == 0 and read_file("a.json") == original
  })
}

const slow_layout = 20s

// The editor on a.json, where each layout takes that long.
fn slow_main() -> u8 {
  edit_beside_planner(Paths { design: "a.json", guide: "guide.txt" }, card => {
    if tasks.sleep(slow_layout) is :woke { Frozen.of(Answer(card)) } else { none }
  }) catch _ {
    1
  }
}

fn open_slow_editor() -> HostProcess {
  write_design(two_letters("no"))
  open_editor("")
}

test "no way of leaving waits for a layout" with scenarios {
  scenarios.run(slow_main, autostart: false, () => {
    editor = open_slow_editor()
    press(editor, " noon", "no noon")
    _ = leave(editor, each(Exit.all))
    expect saved_wording("a.json") == "no noon"
  })
}

test "the screen catches up one layout after her last key, and works until then" with scenarios {
  scenarios.run(slow_main, autostart: false, () => {
    editor = open_slow_editor()
    press(editor, "o", "noo")
    press(editor, "n{shift_tab}", "Still working on the guide")
    _ = tasks.sleep(slow_layout)
    press(editor, "", "27.0  noon")
    expect not screen(editor).contains("Still working")
  })
}

test "every way of leaving saves the design at once, and waits for her guide" with scenarios {
  scenarios.run(slow_main, autostart: false, () => {
    editor = open_slow_editor()
    press(editor, " on{ctrl_g} noon", "no on noon")
    expect screen(editor).contains("The guide isn't saved yet.")
    ask_to_leave(editor, each(Exit.all))
    expect editor.wait_for_exit(1s) is none and saved_wording("a.json") == "no on noon"

    if each(false, true) { editor.signal(each(:term, :int, :hup)) }
    expect editor.wait_for_exit(slow_layout) is not none
    expect read_file("guide.txt") == guide_for(two_letters("no on"))
  })
}

test "a signal that comes while her guide is being saved doesn't lose it" with scenarios {
  scenarios.run(slow_main, autostart: false, () => {
    editor = open_slow_editor()
    editor.type_text("o{ctrl_g}")
    _ = tasks.sleep(slow_layout + 1ms * each(-2..20))
    expect leave(editor, :terminate) != 0
      and read_file("guide.txt") == guide_for(two_letters("noo"))
  })
}

test "leaving waits for her guide even if the design can't be saved" with scenarios {
  scenarios.run(slow_main, autostart: false, () => {
    editor = open_slow_editor()
    write_file("a.json", "shopping list")
    editor.type_text(" on{ctrl_g}{ctrl_q}")
    expect editor.wait_for_exit(slow_layout + 1s) == 1
    expect read_file("guide.txt") == guide_for(two_letters("no on"))
  })
}

test "she's told if a guide that leaving waited for can't be saved" with scenarios {
  scenarios.run(slow_main, autostart: false, () => {
    editor = open_slow_editor()
    write_file("guide.txt", "shopping list")
    editor.type_text("{ctrl_g}{ctrl_q}")
    expect editor.wait_for_exit(slow_layout + 1s) == 0
    expect editor.terminal_output().contains("The guide wasn't saved")
  })
}

test "a guide that's for an earlier design says so" with scenarios {
  scenarios.run(slow_main, autostart: false, () => {
    editor = open_slow_editor()
    editor.type_text("{ctrl_g} on")
    _ = tasks.sleep(slow_layout)
    press(editor, "", "in guide.txt\nYou've changed the design since that Ctrl-G.")
  })
}

test "what became of a guide stays on the screen, if she went on while it waited" with scenarios {
  scenarios.run(slow_main, autostart: false, () => {
    editor = open_slow_editor()
    write_file("guide.txt", "shopping list")
    editor.type_text("{ctrl_g}{tab}")
    _ = tasks.sleep(slow_layout + 1s)
    press(editor, "d", "mm diamond")
    expect screen(editor).contains("The guide wasn't saved")

    editor.type_text(each(escape, ctrl_g))
    expect becomes_true(1s, () => not screen(editor).contains("The guide wasn't saved"))
  })
}

test "she isn't told that a guide is saved while a later one is owed" with scenarios {
  scenarios.run(slow_main, autostart: false, () => {
    editor = open_slow_editor()
    editor.type_text("{ctrl_g} on{ctrl_g}")
    _ = tasks.sleep(slow_layout + 1s)
    expect read_file("guide.txt") == guide_for(two_letters("no"))
      and not screen(editor).contains("Saved")

    _ = tasks.sleep(slow_layout)
    expect read_file("guide.txt") == guide_for(two_letters("no on"))
      and screen(editor).contains("Saved")
  })
}

test "however slow the layout, each key is saved in a second, and the guide is of her last Ctrl-G" (
  seed: u64,
) with scenarios {
  set_time_limit(120s)

  scenarios.run(slow_main, autostart: false, () => {
    var rng = random.new(seed), wording = "no", expected: Text? = none
    editor = open_slow_editor()

    // With an x, which has no width, there's no guide to save.
    keys: List<Text> = ["n", "o", " ", "x", backspace, backspace, ctrl_g, ctrl_g]
    for _ in 0..10 {
      key = keys[rng.below(keys.size)]
      editor.type_text(key)
      match key {
        keyboard.backspace => _ = wording.pop()
        keyboard.ctrl_g => if plan.make(two_letters(wording)) is :planned(made) {
          expected = guide.text(made)
        }
        else => wording.add(key)
      }

      pause = [0s, 100ms, 1s, 1s, slow_layout][rng.below(5)]
      _ = tasks.sleep(pause)
      if pause >= 1s { expect saved_wording("a.json") == wording }
    }

    editor.type_text(ctrl_q)
    expect editor.wait_for_exit(slow_layout * 10) == 0
    expect saved_wording("a.json") == wording and read_file("guide.txt") == expected
  })
}

fn fragile_main() -> u8 {
  edit_beside_planner(Paths { design: "a.json", guide: "guide.txt" }, card => {
    if card.wording == "noo" { panic("a bug in the layout") }
    planner.on_another_thread(card)
  }) catch _ {
    1
  }
}

test "a layout that crashes costs no typing, and leaves no earlier plan in its place"
    with scenarios {
  sim.allow_panics(1)
  scenarios.run(fragile_main, autostart: false, () => {
    write_design(two_letters("no"))
    editor = open_editor("")
    press(editor, "", "Your largest nib")
    press(editor, "o", "The program failed to lay these words out.")
    press(editor, ctrl_g, "no guide was saved")
    press(editor, "n", "Your largest nib")
    expect leave(editor, :ctrl_q) == 0
    expect saved_wording("a.json") == "noon" and read_file("guide.txt") is none
  })
}

test "two editors on one file don't overwrite each other" with scenarios {
  scenarios.run(main, autostart: false, () => {
    write_design(two_letters("no "))
    editors = [open_editor("a.json"), open_editor("a.json")]
    editors[0].type_text("first")
    editors[1].type_text("second")
    expect becomes_true(3s, () => editors.any(editor => screen(editor).contains("NOT SAVED")))

    for editor in editors { editor.type_text(ctrl_q) }
    (winner, loser) = if saved_wording("a.json") == "no first" { (0, 1) } else { (1, 0) }
    wordings = ["no first", "no second"]
    expect editors[winner].wait_for_exit(2s) == 0 and saved_wording("a.json") == wordings[winner]
    expect editors[loser].wait_for_exit(2s) == 1
    expect editors[loser].terminal_output().contains("\"wording\": \"{wordings[loser]}\"")
  })
}

test "a full disk is shown until a save works again" with scenarios {
  scenarios.run(main, autostart: false, () => {
    editor = open_editor("a.json")
    main_host().edit_disk((edit disk) => disk.free_bytes = 0)
    press(editor, "noon", "NOT SAVED")
    main_host().edit_disk((edit disk) => disk.free_bytes = 1 << 20)
    expect becomes_true(2s, () => not screen(editor).contains("NOT SAVED"))
    expect saved_wording("a.json") == "noon"
  })
}

test "it says so if there's no terminal, and makes no file" with scenarios {
  scenarios.run(main, autostart: false, () => {
    ended = run_command("")
    expect ended.exit_code == 1 and ended.stderr.contains("can't use the terminal")
    expect read_file("card.json") is none
  })
}

test "Ctrl-G saves the guide that --print prints" with scenarios {
  scenarios.run(main, autostart: false, () => {
    write_design(samples.invitation())
    printed = run_command("a.json --print")
    expect printed.exit_code == 0 and printed.stdout.contains("  to their wedding\n")

    (arguments, path) = each(("a.json", "ruling-guide.txt"), ("a.json --guide b.txt", "b.txt"))
    earlier: Str? = each(none, "", "Ruling guide for the last card")
    if earlier is some(contents) { write_file(path, contents) }
    press(open_editor(arguments), ctrl_g, "Saved the ruling guide in {path}")
    expect read_file(path) == printed.stdout
  })
}

test "Ctrl-G says so if the guide can't be saved, and keeps the last one" with scenarios {
  scenarios.run(main, autostart: false, () => {
    write_design(two_letters("no"))
    write_file("ruling-guide.txt", "Ruling guide for the last card")
    editor = open_editor("a.json")
    main_host().edit_disk((edit disk) => disk.free_bytes = 0)
    press(editor, ctrl_g, "The guide wasn't saved")
    expect read_file("ruling-guide.txt") == "Ruling guide for the last card"
  })
}

test "the reason that a guide wasn't saved isn't cut off by a long path" with scenarios {
  scenarios.run(main, autostart: false, () => {
    write_design(two_letters("no"))
    press(
      open_editor("a.json --guide {"cards/".repeat(12)}b.txt"),
      ctrl_g,
      "no such file or folder",
    )
  })
}

test "Ctrl-G counts a number that's still being typed" with scenarios {
  scenarios.run(main, autostart: false, () => {
    press(open_editor(""), "{ctrl_t}no{tab}75{ctrl_g}", "Saved the ruling guide")
    expect read_file("ruling-guide.txt") is some(text) and text.contains("75.0 mm wide")
  })
}

test "no guide is saved without widths, or over the design" with scenarios {
  scenarios.run(main, autostart: false, () => {
    press(open_editor("b.json"), "no{ctrl_g}", "no guide was saved")
    expect read_file("ruling-guide.txt") is none

    write_design(two_letters("no"))
    press(open_editor("a.json --guide ./a.json"), ctrl_g, "it would replace the design")
    expect saved_wording("a.json") == "no"
  })
}

test "a guide doesn't take the place of a design that hasn't been saved yet" with scenarios {
  scenarios.run(main, autostart: false, () => {
    editor = open_editor(each("a.json --guide ./a.json", "a.json --guide a.json"))
    press(editor, "{ctrl_t}noon{ctrl_g}", "it would replace the design")
    editor.type_text(ctrl_q)
    expect editor.wait_for_exit(1s) == 0 and saved_wording("a.json") == "noon"
  })
}

test "Ctrl-G leaves another design, or any other file that isn't a guide, alone" with scenarios {
  scenarios.run(main, autostart: false, () => {
    contents = each(design_file.to_json(samples.invitation()), "shopping list")
    write_design(two_letters("no"))
    write_file("other.json", contents)
    press(open_editor("a.json --guide other.json"), ctrl_g, "The guide wasn't saved")
    expect read_file("other.json") == contents
  })
}

test "a guide doesn't take the place of a design that has been deleted" with scenarios {
  scenarios.run(main, autostart: false, () => {
    write_design(two_letters("no"), "card.json")
    editor = open_editor("card.json --guide ./card.json")
    delete_file("card.json")
    press(editor, ctrl_g, "The guide wasn't saved, since it would replace the design.")
    expect read_file("card.json") is none
  })
}

test "one editor's guide and another's new design don't destroy each other" with scenarios {
  scenarios.run(main, autostart: false, () => {
    write_design(two_letters("no"))
    (ruler, writer) = (open_editor("a.json --guide b.json"), open_editor("b.json"))
    (is_guide_first, lead) = (each(true, false), each(0ms, 1ms, 100ms, 1s))
    for is_guide in [is_guide_first, not is_guide_first] {
      if is_guide { ruler.type_text(ctrl_g) } else { writer.type_text("x{ctrl_q}") }
      _ = tasks.sleep(lead)
    }

    if writer.wait_for_exit(3s) == 0 {
      press(ruler, "", "The guide wasn't saved")
      expect saved_wording("b.json") == "x"
    } else {
      press(ruler, "", "Saved the ruling guide")
      expect writer.exit_code() == 1 and writer.terminal_output().contains(`"wording": "x"`)
    }
  })
}

// Saves a guide as Ctrl-G does. Returns whether she's told that it was saved.
fn saves_guide(design_path: Path, guide_path: Path) -> Bool {
  var editor = App(two_letters("no"))
  editor.answer = Frozen.of(Answer(editor.card))
  editor.ask_for_guide()
  told = save_guide(Paths { design: design_path, guide: guide_path }, editor)
  expect told.starts_with("Saved the ruling guide") or told.starts_with("The guide wasn't saved")
  told.starts_with("Saved")
}

test "a guide replaces a file just if that's empty or begins as a guide does" (rest: List<u8>)
    with Fs, Disk, FileInfo, FileControl = FakeDisk.new() {
  opening = "Ruling guide for the "
  contents =
    concat([each("", " ", " {opening}", opening[..20], opening.lower_ascii(), opening), rest])
  io.save("b.txt", contents)
  if contents.is_empty() or contents.starts_with(opening) {
    expect saves_guide("a.json", "b.txt") and io.read("b.txt").ends_with("  no\n")
  } else {
    expect not saves_guide("a.json", "b.txt") and io.read("b.txt") == contents
  }
}

test "a guide doesn't replace a file that can't be read"
    with Fs, Disk, FileInfo, FileControl = FakeDisk.new() {
  io.save("b.txt", "shopping list")
  file_details.chmod("b.txt", 0o200)
  expect not saves_guide("a.json", "b.txt") and Fs.files.get("b.txt") == "shopping list".bytes
}

fn name_of_design() -> Path {
  each("a.json", "./a.json", "/here/a.json", "sub/../a.json", "same/a.json", "link", "second-link")
}

test "no guide is written at the design's path, by any name and whatever is there"
    with Fs, Disk, FileInfo, FileControl = FakeDisk.new() {
  io.make_folders("sub")
  file_details.make_symlink(".", "same")
  file_details.make_symlink("a.json", "link")
  file_details.make_symlink("link", "second-link")
  contents: Str? = each(none, "", "Ruling guide for the 1 mm nib")
  if contents is some(text) { io.save("a.json", text) }

  design_path = name_of_design()
  expect not saves_guide(design_path, name_of_design())
  expect Fs.files.get("a.json")?.utf8() == contents
  expect saves_guide(design_path, "a.json.txt") and saves_guide(design_path, "sub/a.json")
}

test "--print isn't a success unless every word has its place" with scenarios {
  scenarios.run(main, autostart: false, () => {
    write_design(two_letters("no".repeat(40)), "long.json")
    long = run_command("long.json --print")
    expect long.exit_code == 3 and long.stdout.contains("OVERFLOW of 1 word")

    write_design(two_letters("not"), "new.json")
    expect run_command("new.json --print") == scenarios.CommandResult {
      exit_code: 1,
      stderr: "wordshape: These letters need a width: t\n",
    }

    expect run_command("missing.json --print").exit_code == 1
    expect run_command("long.json --print --guide b.txt").exit_code == 2
  })
}

test "words that are off center are still a success for --print" with scenarios {
  scenarios.run(main, autostart: false, () => {
    write_design(samples.tight_diamond("aaaaaaaaaa\nb"))
    printed = run_command("a.json --print")
    expect printed.exit_code == 0
    expect printed.stdout.lines()[4] == "To fit, the words are 3.8 mm below center."
  })
}

test "with large names, --print's exit code follows the nib and its partner" with scenarios {
  scenarios.run(main, autostart: false, () => {
    card = samples.large_names()
    write_design(card)
    expect run_command("a.json --print").exit_code == 0

    write_design(Design { ..card, chosen_nib: 1.5 })
    over = run_command("a.json --print")
    expect over.exit_code == 3
    expect over.stdout.contains(
      "OVERFLOW of 7 words with the 1.5 mm nib: Tom Okafor invite you to their wedding\n"
    )
  })
}

test "a nib with no partner gets no guide" with scenarios {
  scenarios.run(main, autostart: false, () => {
    write_design(Design { ..samples.large_names(), chosen_nib: 2 })
    expect run_command("a.json --print") == scenarios.CommandResult {
      exit_code: 1,
      stderr: "wordshape: The 2 mm nib needs a partner of at least 3 mm.\n",
    }

    press(open_editor("a.json"), ctrl_g, "no guide was saved")
    expect read_file("ruling-guide.txt") is none
  })
}

test "an older design keeps the size of large lines that's typed into it" with scenarios {
  scenarios.run(main, autostart: false, () => {
    older = json.encode(samples.large_names()).replace(`,"large_times":1.50`, "")
    expect not older.contains("large_times")
    write_file("a.json", older)
    editor = open_editor("a.json")
    press(editor, "{to_large_times}0.99{enter}", "Large lines, times can't be 0.99.")
    press(editor, "1.51{enter}{tab}", "1 mm with 2 mm     3 words over")
    press(editor, ctrl_g, "Saved the ruling guide")
    expect leave(editor, :ctrl_q) == 0

    printed = run_command("a.json --print").stdout
    expect printed.starts_with("Ruling guide for the 0.75 mm nib\n")
    expect read_file("ruling-guide.txt") == printed
  })
}

test "an older design hangs nothing until a share is typed into it" with scenarios {
  scenarios.run(main, autostart: false, () => {
    older = json.encode(samples.note(0)).replace(`,"hang_percent":0`, "")
    expect not older.contains("hang_percent")
    write_file("a.json", older)
    centered = run_command("a.json --print").stdout
    expect centered.count("56.0    28.0") == 2

    editor = open_editor("a.json")
    press(editor, to_hang_percent, "Hang punctuation, %          0")
    press(editor, "100{enter}{ctrl_g}", "Saved the ruling guide")
    expect leave(editor, :ctrl_q) == 0

    hung = centered.replace("56.0    28.0", "56.7    28.0")
    expect read_file("ruling-guide.txt") == hung
    expect run_command("a.json --print") == scenarios.CommandResult { exit_code: 0, stdout: hung }
  })
}

test "a zero-width joiner or non-joiner doesn't change the guide" with scenarios {
  scenarios.run(main, autostart: false, () => {
    var card = Design { wording: "Auflage" }
    for letter in "Auflage".chars { card.hand.widths["{letter}"] = 3 }
    write_design(card, "plain.json")
    card.wording = each("Auf\u{200c}lage", "Auf\u{200d}lage")
    write_design(card, "pasted.json")

    printed = run_command("pasted.json --print")
    expect printed == run_command("plain.json --print")
    expect printed.stdout.starts_with("Ruling guide for the 2.5 mm nib\n")
    expect printed.stdout.ends_with(" 60.0  Auflage\n")
  })
}

test "a new line is read alike from a paste and from a file, and saved as it came" with scenarios {
  (between, is_tied) = each(
    ("\u{a0}\n", false),
    ("\n\u{202f}", false),
    ("\x0b", false),
    ("\u{85}", false),
    ("\u{a0}", true),
    ("~\n", true),
  )
  wording = "Dear{between}Ann"
  scenarios.run(main, autostart: false, () => {
    press(open_editor("a.json"), "{ctrl_t}{paste(wording)}{ctrl_g}", "Saved the ruling guide")
    expect saved_wording("a.json") == wording

    printed = run_command("a.json --print").stdout
    expect read_file("ruling-guide.txt") == printed
    if is_tied {
      expect printed.ends_with(" 73.8  Dear Ann\n")
    } else {
      expect printed.contains(" 1  21.2 ") and printed.contains(" 2  51.2 ")
    }
  })
}

test "the printed guide is right for the wording and widths in a file" (seed: u64) with scenarios {
  job = Job.draw(seed)
  scenarios.run(main, autostart: false, () => {
    write_file("a.json", job.json())
    printed = run_command("a.json --print")
    expect printed.exit_code == if job.check_guide(printed.stdout) { 0 } else { 3 }
  })
}

test "the saved guide is right for all that was typed, and so is the next day's" with scenarios {
  job = Job.draw(u64(each(0..6)))
  scenarios.run(main, autostart: false, () => {
    editor = open_editor("a.json")
    press(editor, job.keys() + ctrl_g, "Saved the ruling guide")
    editor.type_text(ctrl_q)
    expect editor.wait_for_exit(1s) == 0

    saved = read_file("ruling-guide.txt") else panic("no guide was saved")
    _ = job.check_guide(saved)
    expect run_command("a.json --print").stdout == saved
  })
}
