// The editor keeps up with her keys while the words are laid out.
import random
import server/scenarios { read_file }
import ./desk { Desk, any_keys }
import ./guide
import ./keyboard { backspace, ctrl_g, ctrl_q, escape, shift_tab }
import ./machine { Exit, leave, open_editor, press, saved_wording, screen, write_design }
import ./main { open_slow_editor, run_program, run_with_slow_layout, slow_layout }
import ./samples { small_card, two_letters }

test "no way of leaving waits for a layout" with scenarios {
  run_with_slow_layout(() => {
    editor = open_slow_editor()
    press(editor, " noon", "no noon")
    _ = leave(editor, each(Exit.all))
    expect saved_wording("a.json") == "no noon"
  })
}

test "the screen catches up one layout after her last key, and works until then" with scenarios {
  run_with_slow_layout(() => {
    editor = open_slow_editor()
    press(editor, "o", "noo")
    press(editor, "n{shift_tab}", "Still working on the guide")
    _ = tasks.sleep(slow_layout)
    press(editor, "", "27.0  noon")
    expect not screen(editor).contains("Still working")
  })
}

test "however slow the layout, each key is saved in a second, and the guide is of her last Ctrl-G" (
  seed: u64,
) with scenarios {
  set_time_limit(120s)

  run_with_slow_layout(() => {
    var rng = random.new(seed), wording = "no", expected: Text? = none
    editor = open_slow_editor()

    // With an x, which has no width, there's no guide to save.
    keys: List<Text> = ["n", "o", " ", "x", backspace, backspace, ctrl_g, ctrl_g]
    for _ in 0..10 {
      key = keys[rng.below(keys.size)]
      editor.type_text(key)
      match key {
        keyboard.backspace => _ = wording.pop()
        keyboard.ctrl_g => if plan.make(two_letters(wording)) is :planned(made) {
          expected = guide.text(made)
        }
        else => wording.add(key)
      }

      pause = [0s, 100ms, 1s, 1s, slow_layout][rng.below(5)]
      _ = tasks.sleep(pause)
      if pause >= 1s { expect saved_wording("a.json") == wording }
    }

    editor.type_text(ctrl_q)
    expect editor.wait_for_exit(slow_layout * 10) == 0
    expect saved_wording("a.json") == wording and read_file("guide.txt") == expected
  })
}

test "whatever is pressed, the planner brings the screen up to date" (seed: u64) with scenarios {
  set_time_limit(120s)

  card = small_card(each("no on", "no\n^on"))
  run_program(() => {
    write_design(card)
    var rng = random.new(seed), prompt = Desk(card)
    editor = open_editor("a.json")
    for _ in 0..40 {
      key = any_keys[rng.below(any_keys.size)]
      editor.type_text(key)
      _ = prompt.press(key)

      // Without a pause, Escape and the next key would be read as Alt with that key.
      if key == escape { _ = tasks.sleep(1s) }
    }

    _ = tasks.sleep(1s)
    expect screen(editor) == prompt.press("")
  })
}
