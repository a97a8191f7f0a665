// Where Ctrl-G saves a guide, and what it may replace.
import system { FakeDisk }
import tasks
import server/scenarios { main_host, read_file, run_command, write_file }
import ./guide_queue { GuideQueue, Paths }
import ./keyboard { ctrl_g, ctrl_q, ctrl_t, tab }
import ./machine { delete_file, open_editor, press, saved_wording, screen, write_design }
import ./main { run_program }
import ./planner { Answer }
import ./samples { invitation, two_letters }

test "Ctrl-G saves the guide that --print prints" with scenarios {
  run_program(() => {
    write_design(invitation())
    printed = run_command("a.json --print")
    expect printed.exit_code == 0 and printed.stdout.contains("  to their wedding\n")

    (arguments, path) = each(("a.json", "ruling-guide.txt"), ("a.json --guide b.txt", "b.txt"))
    earlier: Str? = each(none, "", "Ruling guide for the last card")
    if earlier is some(contents) { write_file(path, contents) }
    press(open_editor(arguments), ctrl_g, "Saved the ruling guide in {path}")
    expect read_file(path) == printed.stdout
  })
}

test "Ctrl-G says so if the guide can't be saved, and keeps the last one" with scenarios {
  run_program(() => {
    write_design(two_letters("no"))
    write_file("ruling-guide.txt", "Ruling guide for the last card")
    editor = open_editor("a.json")
    main_host().edit_disk((edit disk) => disk.free_bytes = 0)
    press(editor, ctrl_g, "The guide wasn't saved")
    expect read_file("ruling-guide.txt") == "Ruling guide for the last card"
  })
}

test "the reason that a guide wasn't saved isn't cut off by a long path" with scenarios {
  run_program(() => {
    write_design(two_letters("no"))
    press(
      open_editor("a.json --guide {"cards/".repeat(12)}b.txt"),
      ctrl_g,
      "no such file or folder",
    )
  })
}

test "Ctrl-G counts a number that's still being typed" with scenarios {
  run_program(() => {
    press(open_editor(""), "{ctrl_t}no{tab}75{ctrl_g}", "Saved the ruling guide")
    expect read_file("ruling-guide.txt") is some(text) and text.contains("75.0 mm wide")
  })
}

test "no guide is saved without widths, or over the design" with scenarios {
  run_program(() => {
    press(open_editor("b.json"), "no{ctrl_g}", "no guide was saved")
    expect read_file("ruling-guide.txt") is none

    write_design(two_letters("no"))
    press(open_editor("a.json --guide ./a.json"), ctrl_g, "it would replace the design")
    expect saved_wording("a.json") == "no"
  })
}

test "a guide doesn't take the place of a design that hasn't been saved yet" with scenarios {
  run_program(() => {
    editor = open_editor(each("a.json --guide ./a.json", "a.json --guide a.json"))
    press(editor, "{ctrl_t}noon{ctrl_g}", "it would replace the design")
    editor.type_text(ctrl_q)
    expect editor.wait_for_exit(1s) == 0 and saved_wording("a.json") == "noon"
  })
}

test "Ctrl-G leaves another design, or any other file that isn't a guide, alone" with scenarios {
  run_program(() => {
    contents = each(design_file.to_json(invitation()), "shopping list")
    write_design(two_letters("no"))
    write_file("other.json", contents)
    press(open_editor("a.json --guide other.json"), ctrl_g, "The guide wasn't saved")
    expect read_file("other.json") == contents
  })
}

test "a guide doesn't take the place of a design that has been deleted" with scenarios {
  run_program(() => {
    write_design(two_letters("no"), "card.json")
    editor = open_editor("card.json --guide ./card.json")
    delete_file("card.json")
    press(editor, ctrl_g, "The guide wasn't saved, since it would replace the design.")
    expect read_file("card.json") is none
  })
}

test "one editor's guide and another's new design don't destroy each other" with scenarios {
  run_program(() => {
    write_design(two_letters("no"))
    (ruler, writer) = (open_editor("a.json --guide b.json"), open_editor("b.json"))
    (is_guide_first, lead) = (each(true, false), each(0ms, 1ms, 100ms, 1s))
    for is_guide in [is_guide_first, not is_guide_first] {
      if is_guide { ruler.type_text(ctrl_g) } else { writer.type_text("x{ctrl_q}") }
      _ = tasks.sleep(lead)
    }

    if writer.wait_for_exit(3s) == 0 {
      press(ruler, "", "The guide wasn't saved")
      expect saved_wording("b.json") == "x"
    } else {
      press(ruler, "", "Saved the ruling guide")
      expect writer.exit_code() == 1 and writer.terminal_output().contains(`"wording": "x"`)
    }
  })
}

// Saves a guide as Ctrl-G does. Returns whether she's told that it was saved.
fn saves_guide(design_path: Path, guide_path: Path) -> Bool {
  var guides = GuideQueue(), card = two_letters("no")
  guides.ask(card)
  guides.save_due(Paths { design: design_path, guide: guide_path }, Answer(card))
  told = guides.report?.message(card) else panic("she wasn't told anything")
  expect told.starts_with("Saved the ruling guide") or told.starts_with("The guide wasn't saved")
  told.starts_with("Saved")
}

test "a guide replaces a file just if that's empty or begins as a guide does" (rest: List<u8>)
    with Fs, Disk, FileInfo, FileControl = FakeDisk.new() {
  opening = "Ruling guide for the "
  contents =
    concat([each("", " ", " {opening}", opening[..20], opening.lower_ascii(), opening), rest])
  io.save("b.txt", contents)
  if contents.is_empty() or contents.starts_with(opening) {
    expect saves_guide("a.json", "b.txt") and io.read("b.txt").ends_with("  no\n")
  } else {
    expect not saves_guide("a.json", "b.txt") and io.read("b.txt") == contents
  }
}

test "a guide doesn't replace a file that can't be read"
    with Fs, Disk, FileInfo, FileControl = FakeDisk.new() {
  io.save("b.txt", "shopping list")
  file_details.chmod("b.txt", 0o200)
  expect not saves_guide("a.json", "b.txt") and Fs.files.get("b.txt") == "shopping list".bytes
}

fn name_of_design() -> Path {
  each("a.json", "./a.json", "/here/a.json", "sub/../a.json", "same/a.json", "link", "second-link")
}

test "no guide is written at the design's path, by any name and whatever is there"
    with Fs, Disk, FileInfo, FileControl = FakeDisk.new() {
  io.make_folders("sub")
  file_details.make_symlink(".", "same")
  file_details.make_symlink("a.json", "link")
  file_details.make_symlink("link", "second-link")
  contents: Str? = each(none, "", "Ruling guide for the 1 mm nib")
  if contents is some(text) { io.save("a.json", text) }

  design_path = name_of_design()
  expect not saves_guide(design_path, name_of_design())
  expect Fs.files.get("a.json")?.utf8() == contents
  expect saves_guide(design_path, "a.json.txt") and saves_guide(design_path, "sub/a.json")
}

test "Ctrl-G leaves a folder alone, and doesn't hold up leaving" with scenarios {
  run_program(() => {
    write_design(invitation())
    write_file("ruling-guide.txt/note.txt", "shopping list")
    editor = open_editor("a.json")
    press(editor, ctrl_g, "The guide wasn't saved")
    expect screen(editor).contains("a folder")

    editor.type_text(ctrl_q)
    expect editor.wait_for_exit(100ms) == 0
    expect read_file("ruling-guide.txt/note.txt") == "shopping list"
  })
}
