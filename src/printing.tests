// What --print writes, and how it exits.
import server/scenarios { CommandResult, read_file, run_command, write_file }
import ./design { Design }
import ./jobs { Job }
import ./keyboard { ctrl_g }
import ./machine { open_editor, press, write_design }
import ./main { run_program }
import ./samples { guide_for, invitation, large_names, tight_diamond, two_letters }
import ./shape { Shape }

test "--print isn't a success unless every word has its place" with scenarios {
  run_program(() => {
    write_design(two_letters("no".repeat(40)), "long.json")
    long = run_command("long.json --print")
    expect long.exit_code == 3 and long.stdout.contains("OVERFLOW of 1 word")

    write_design(two_letters("not"), "new.json")
    expect run_command("new.json --print")
      == CommandResult { exit_code: 1, stderr: "wordshape: These letters need a width: t\n" }

    expect run_command("missing.json --print").exit_code == 1
    expect run_command("long.json --print --guide b.txt").exit_code == 2
  })
}

test "words that are off center are still a success for --print" with scenarios {
  run_program(() => {
    write_design(tight_diamond("aaaaaaaaaa\nb"))
    printed = run_command("a.json --print")
    expect printed.exit_code == 0
    expect printed.stdout.lines()[4] == "To fit, the words are 3.8 mm below center."
  })
}

test "with large names, --print's exit code follows the nib and its partner" with scenarios {
  run_program(() => {
    card = large_names()
    write_design(card)
    expect run_command("a.json --print").exit_code == 0

    write_design(Design { ..card, chosen_nib: 1.5 })
    over = run_command("a.json --print")
    expect over.exit_code == 3
    expect over.stdout.contains(
      "OVERFLOW of 7 words with the 1.5 mm nib: Tom Okafor invite you to their wedding\n"
    )
  })
}

test "a nib with no partner gets no guide" with scenarios {
  run_program(() => {
    write_design(Design { ..large_names(), chosen_nib: 2 })
    expect run_command("a.json --print") == CommandResult {
      exit_code: 1,
      stderr: "wordshape: The 2 mm nib needs a partner of at least 3 mm.\n",
    }

    press(open_editor("a.json"), ctrl_g, "no guide was saved")
    expect read_file("ruling-guide.txt") is none
  })
}

test "a zero-width joiner or non-joiner doesn't change the guide" with scenarios {
  run_program(() => {
    var card = Design { wording: "Auflage" }
    for letter in "Auflage".chars { card.hand.widths["{letter}"] = 3 }
    write_design(card, "plain.json")
    card.wording = each("Auf\u{200c}lage", "Auf\u{200d}lage")
    write_design(card, "pasted.json")

    printed = run_command("pasted.json --print")
    expect printed == run_command("plain.json --print")
    expect printed.stdout.starts_with("Ruling guide for the 2.5 mm nib\n")
    expect printed.stdout.ends_with(" 60.0  Auflage\n")
  })
}

test "the printed guide is right for the wording and widths in a file" (seed: u64) with scenarios {
  job = Job.draw(seed)
  run_program(() => {
    write_file("a.json", job.json())
    printed = run_command("a.json --print")
    expect printed.exit_code == if job.check_guide(printed.stdout) { 0 } else { 3 }
  })
}

test "with no file named, --print prints the guide for card.json" with scenarios {
  run_program(() => {
    write_design(invitation(), "card.json")
    expect run_command("--print") == CommandResult { exit_code: 0, stdout: guide_for(invitation()) }
  })
}

test "--print fails if there are no words or no nibs" with scenarios {
  (card, message) = each(
    (Design { ..invitation(), wording: "" }, "There's no wording yet."),
    (Design { ..invitation(), wording: " ~ " }, "There's no wording yet."),
    (Design { ..invitation(), nibs: [] }, "There are no nibs to try."),
  )
  run_program(() => {
    write_design(card, "card.json")
    expect run_command("--print")
      == CommandResult { exit_code: 1, stderr: "wordshape: {message}\n" }
  })
}

test "an arch has large lines and hanging punctuation together" with scenarios {
  var card = invitation()
  card.wording = "Please join us for dinner,\n^Ann~Lee,\nat seven in the evening."
  card.shape = Shape { outline: :arch, width: 100, height: 120 }
  card.hand.hang_percent = 100
  run_program(() => {
    write_design(card, "card.json")
    printed = run_command("--print")
    expect printed.exit_code == 0
    expect printed.stdout.contains("Your largest nib that works is 1.5 mm.")
    expect printed.stdout.ends_with("""
      Line  Nib   Top  Waist   Base  Bottom  Start  Length  Words
         1  1.5   9.2   13.7   21.2    25.7   26.0    48.0  Please join
         2  1.5  27.2   31.7   39.2    43.7   20.7    60.8  us for dinner,
         3  2.5  46.2   53.7   66.2    73.7   18.6    66.3  Ann Lee,
         4  1.5  76.2   80.7   88.2    92.7   25.6    48.8  at seven in
         5  1.5  94.2   98.7  106.2   110.7   24.8    52.5  the evening.

      """)
  })
}
