// Which keys have a job, and how they treat a number that's half typed.
import random
import server/scenarios { read_file }
import ./app { Page }
import ./design { Design }
import ./desk { Desk, draw_key }
import ./keyboard {
  alt, backspace, ctrl, ctrl_c, ctrl_delete, ctrl_g, ctrl_q, ctrl_right, ctrl_t, ctrl_up, delete,
  down, end, enter, f1, f12, home, insert, left, page_down, page_up, right, shift_down, shift_tab,
  spellings, tab,
}
import ./machine { open_editor, press, read_design, screen, write_design }
import ./main { run_program }
import ./samples { invitation, small_card }

test "Tab and Shift-Tab go around the pages, and keep the wording" {
  var desk = Desk(invitation())
  expect desk.press(shift_tab).contains("Ruling guide for the 1.5 mm nib")
  _ = desk.press("{tab}!")
  expect desk.card().wording == invitation().wording + "!"
}

test "a key chooses the shape" {
  var desk = Desk(invitation())
  expect desk.turn_to(:shape).contains("140 × 100 mm oval, 1.5 mm nib")
  expect desk.press("a").contains("mm arch")
  expect desk.press("d").contains("mm diamond, 1 mm nib")
  expect desk.press("o").contains("mm oval")
}

test "a page's own key stores the number before it, and does its job" {
  var desk = Desk(invitation())
  _ = desk.turn_to(:shape)
  expect desk.press("90d80+").contains("81 × 100 mm diamond")
  _ = desk.press("{tab},1 n3 ?2-")
  expect desk.card().hand.widths == Map.of_pairs([(",", 1), ("n", 3), ("?", 1.9)])
}

test "an arrow that moves the highlight stores the number first" {
  var desk = Desk(invitation())
  _ = desk.turn_to(:shape)
  expect desk.press("120{down}90{enter}").contains("120 × 90 mm")
  _ = desk.press("{tab}n3.2{right}4{enter}")
  expect desk.card().hand.widths == Map.of_pairs([("n", 3.2), ("o", 4)])
}

test "a key with no job doesn't cut a number in two" {
  var desk = Desk(invitation())
  _ = desk.turn_to(:shape)
  _ = desk.press("12" + each(right, delete, insert, f1, ctrl('w'), ctrl('l')) + "5{enter}")
  expect desk.card().shape.width == 125

  desk.go_to(:x_height)
  _ = desk.press(".5{left}{left}4{enter}")
  expect desk.card().hand.spacing.x_height == 0.54

  _ = desk.turn_to(:nibs)
  expect desk.press("1.7{ctrl('u')}1.2{enter}").contains("A nib can't be 1.71.2.")
  expect desk.card().nibs == invitation().nibs
}

test "a key with no job doesn't part a number from its sign" {
  var desk = Desk(invitation())
  _ = desk.turn_to(:shape)
  expect desk.press("-{left}5{enter}").contains("Width can't be -5.")
  expect desk.card() == invitation()
}

// Keys that aren't characters, and that have no job on this page.
fn idle_keys(page: Page) -> List<Text> {
  everywhere: List<Text> = [insert, f1, f12, shift_down, ctrl_up, ctrl_delete, alt("5")]
  here: List<Text> = match page {
    :wording => [page_up, page_down]
    :shape | :spacing => [right, left, delete, alt(enter)]
    :letters => [ctrl_right, alt(enter)]
    :nibs => [right, left, alt(enter)]
    :guide => [right, left, delete, enter, backspace]
  }

  with_ctrl: Str = if page is :wording { "dlorsvx" } else { "abdefjklnoprsuvwxy" }
  everywhere + here + with_ctrl.bytes.map(letter => ctrl(letter))
}

test "a key with no job on its page changes nothing, wherever it's pressed" (seed: u64) {
  set_time_limit(120s)

  var rng = random.new(seed), desk = Desk(small_card()), plain = Desk(small_card())
  page = Page.all[rng.below(Page.all.size)]
  _ = desk.turn_to(page)
  _ = plain.turn_to(page)
  for _ in 0..20 {
    // Ctrl-W, Ctrl-Y and Ctrl-_ show what the wording's input remembers.
    is_recall = desk.editor.page is :wording and rng.below(3) == 0
    key: Text = if is_recall {
      [ctrl('w'), ctrl('y'), ctrl('_')][rng.below(3)]
    } else {
      draw_key(edit rng)
    }

    expected = plain.press(key)
    expect desk.press(key) == expected

    idle = idle_keys(desk.editor.page)
    expect desk.press(idle[rng.below(idle.size)]) == expected
    expect desk.card() == plain.card()
  }
}

test "Ctrl-H corrects a number" {
  var desk = Desk(Design { ..invitation(), wording: "nun" })
  _ = desk.turn_to(:letters)
  _ = desk.press("n3.6{ctrl('h')}2{enter}")
  expect desk.card().hand.widths == Map.of_pairs([("n", 3.2)])
  expect desk.turn_to(:guide).contains(" 26.0  nun")

  _ = desk.turn_to(:shape)
  expect desk.press("160{ctrl('h')}{ctrl('h')}50{enter}").contains("150 × 100 mm")

  _ = desk.turn_to(:nibs)
  _ = desk.press("1.3{ctrl('h')}25{enter}")
  expect desk.card().nibs == [0.5, 0.75, 1, 1.25, 1.5, 2, 2.5]
}

test "a key does the same on every page, however the terminal sends it" (seed: u64) {
  set_time_limit(120s)

  var rng = random.new(seed), desk = Desk(small_card()), usual = Desk(small_card())
  page = Page.all[rng.below(Page.all.size)]
  _ = desk.turn_to(page)
  _ = usual.turn_to(page)
  for _ in 0..15 {
    key = draw_key(edit rng)
    ways = spellings[rng.below(spellings.size)]
    expect desk.press(key) == usual.press(key)
    expect desk.press(ways[rng.between(1, ways.size - 1)]) == usual.press(ways[0])
    expect desk.card() == usual.card()
  }
}

test "a key does nothing more if the number that it stores is refused" with scenarios {
  keys: List<Text> = [tab, "d", ctrl_t, ctrl_g, ctrl_q, ctrl_c]
  run_program(() => {
    write_design(invitation())
    original = read_design()
    editor = open_editor("a.json")
    press(editor, "{tab}0{each(keys)}", "Width can't be 0.")
    expect editor.wait_for_exit(1s) is none and screen(editor).contains("In millimeters")
    expect read_design() == original and read_file("ruling-guide.txt") is none
  })
}

test "Ctrl-T stores the number before it, and does its job" {
  var desk = Desk(invitation())
  desk.go_to(:width)
  _ = desk.press("120{ctrl_t}")
  expect desk.card().shape.width == 120 and not desk.card().hand.borrows_sample
}

test "Home and End store the number before them" {
  var desk = Desk(invitation())
  _ = desk.turn_to(:shape)
  expect desk.press("120{end}90{home}+").contains("121 × 90 mm")
}
