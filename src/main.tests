// The ways to run the real program on a simulated machine, and the tests that go through all of it.
import json
import sim
import server/scenarios { CommandResult, HostProcess, read_file, run_command, write_file }
import ./jobs { Job }
import ./keyboard { ctrl_g, ctrl_q, ctrl_t, end, enter, paste, tab, up }
import ./machine { leave, open_editor, press, saved_wording, write_design }
import ./samples { large_names, note, two_letters }

pub fn run_program(scene: fn()) { scenarios.run(main, autostart: false, scene) }

pub const slow_layout = 20s

// The editor on a.json, where each layout takes that long.
fn slow_main() -> u8 {
  edit_beside_planner(Paths { design: "a.json", guide: "guide.txt" }, card => {
    if tasks.sleep(slow_layout) is :woke { Frozen.of(Answer(card)) } else { none }
  }) catch _ {
    1
  }
}

pub fn run_with_slow_layout(scene: fn()) { scenarios.run(slow_main, autostart: false, scene) }

pub fn open_slow_editor() -> HostProcess {
  write_design(two_letters("no"))
  open_editor("")
}

fn fragile_main() -> u8 {
  edit_beside_planner(Paths { design: "a.json", guide: "guide.txt" }, card => {
    if card.wording == "noo" { panic("a bug in the layout") }
    planner.on_another_thread(card)
  }) catch _ {
    1
  }
}

test "a layout that crashes costs no typing, and leaves no earlier plan in its place"
    with scenarios {
  sim.allow_panics(1)
  scenarios.run(fragile_main, autostart: false, () => {
    write_design(two_letters("no"))
    editor = open_editor("")
    press(editor, "", "Your largest nib")
    press(editor, "o", "The program failed to lay these words out.")
    press(editor, ctrl_g, "no guide was saved")
    press(editor, "n", "Your largest nib")
    expect leave(editor, :ctrl_q) == 0
    expect saved_wording("a.json") == "noon" and read_file("guide.txt") is none
  })
}

test "it says so if there's no terminal, and makes no file" with scenarios {
  run_program(() => {
    ended = run_command("")
    expect ended.exit_code == 1 and ended.stderr.contains("can't use the terminal")
    expect read_file("card.json") is none
  })
}

// From the Wording page of a design that has just been opened.
const to_hang_percent = "{tab}{tab}{tab}{end}"
const to_large_times = "{to_hang_percent}{up}"

test "an older design keeps the size of large lines that's typed into it" with scenarios {
  run_program(() => {
    older = json.encode(large_names()).replace(`,"large_times":1.50`, "")
    expect not older.contains("large_times")
    write_file("a.json", older)
    editor = open_editor("a.json")
    press(editor, "{to_large_times}0.99{enter}", "Large lines, times can't be 0.99.")
    press(editor, "1.51{enter}{tab}", "1 mm with 2 mm     3 words over")
    press(editor, ctrl_g, "Saved the ruling guide")
    expect leave(editor, :ctrl_q) == 0

    printed = run_command("a.json --print").stdout
    expect printed.starts_with("Ruling guide for the 0.75 mm nib\n")
    expect read_file("ruling-guide.txt") == printed
  })
}

test "an older design hangs nothing until a share is typed into it" with scenarios {
  run_program(() => {
    older = json.encode(note(0)).replace(`,"hang_percent":0`, "")
    expect not older.contains("hang_percent")
    write_file("a.json", older)
    centered = run_command("a.json --print").stdout
    expect centered.count("56.0    28.0") == 2

    editor = open_editor("a.json")
    press(editor, to_hang_percent, "Hang punctuation, %          0")
    press(editor, "100{enter}{ctrl_g}", "Saved the ruling guide")
    expect leave(editor, :ctrl_q) == 0

    hung = centered.replace("56.0    28.0", "56.7    28.0")
    expect read_file("ruling-guide.txt") == hung
    expect run_command("a.json --print") == CommandResult { exit_code: 0, stdout: hung }
  })
}

test "a new line is read alike from a paste and from a file, and saved as it came" with scenarios {
  (between, is_tied) = each(
    ("\u{a0}\n", false),
    ("\n\u{202f}", false),
    ("\x0b", false),
    ("\u{85}", false),
    ("\u{a0}", true),
    ("~\n", true),
  )
  wording = "Dear{between}Ann"
  run_program(() => {
    press(open_editor("a.json"), "{ctrl_t}{paste(wording)}{ctrl_g}", "Saved the ruling guide")
    expect saved_wording("a.json") == wording

    printed = run_command("a.json --print").stdout
    expect read_file("ruling-guide.txt") == printed
    if is_tied {
      expect printed.ends_with(" 73.8  Dear Ann\n")
    } else {
      expect printed.contains(" 1  21.2 ") and printed.contains(" 2  51.2 ")
    }
  })
}

test "the saved guide is right for all that was typed, and so is the next day's" with scenarios {
  job = Job.draw(u64(each(0..6)))
  run_program(() => {
    editor = open_editor("a.json")
    press(editor, job.keys() + ctrl_g, "Saved the ruling guide")
    editor.type_text(ctrl_q)
    expect editor.wait_for_exit(1s) == 0

    saved = read_file("ruling-guide.txt") else panic("no guide was saved")
    _ = job.check_guide(saved)
    expect run_command("a.json --print").stdout == saved
  })
}

test "README.md's example runs as shown" with scenarios {
  run_program(() => {
    editor = open_editor("card.json")
    press(editor, "Come to tea at noon to meet Ann~Lee{tab}100{enter}70{enter}{tab}", "a?")
    for width in "3 2.5 5 3 3 2.5 5 4.5 4".words() { editor.type_text("{width}{enter}") }
    press(editor, "{tab}{tab}", "1.5 mm  largest that works")
    press(editor, "{tab}{ctrl_g}", "Saved the ruling guide in ruling-guide.txt")
    expect leave(editor, :ctrl_q) == 0

    printed = run_command("card.json --print").stdout
    expect read_file("ruling-guide.txt") == printed
    expect printed == """
      Ruling guide for the 1.5 mm nib
      Shape: oval, 100.0 mm wide and 70.0 mm high
      Line height: 16.5 mm, with an x-height of 7.5 mm
      Your largest nib that works is 1.5 mm.

      All in mm. Measure Top, Waist, Base and Bottom down from the top of the box
      around the shape, and Start from its left side.

      Line   Top  Waist  Base  Bottom  Start  Length  Words
         1   8.7   13.2  20.7    25.2   21.8    56.3  Come to tea
         2  26.7   31.2  38.7    43.2   13.6    72.8  at noon to meet
         3  44.7   49.2  56.7    61.2   31.2    37.5  Ann Lee

      """
  })
}
