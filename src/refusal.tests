// How refusals are shown, and for how long.
import random
import ./app { Page }
import ./desk { Desk, messages }
import ./fields { Field }
import ./keyboard { backspace, ctrl_t, down, enter, escape, paste, tab }
import ./samples { two_letters }

test "a refusal stays on every page, until it's put right or dismissed" {
  var card = two_letters("no")
  card.hand.widths["a"] = 2
  var desk = Desk(card)
  _ = desk.turn_to(:letters)
  expect desk.press("a3.125b3{enter}").contains("The width of a can't be 3.125.")
  expect desk.card().hand.widths == Map.of_pairs([("n", 3), ("o", 3), ("a", 2), ("b", 3)])
  for _ in Page.all {
    expect desk.press(tab).contains("The width of a can't be 3.125.")
  }

  both = desk.press("c0{enter}")
  expect both.contains("The width of c can't be 0.") and both.contains("The width of a")
  one = desk.press("c2{enter}")
  expect one.contains("The width of a can't be 3.125.") and not one.contains("The width of c")
  _ = desk.turn_to(each(Page.all))
  expect not desk.press(escape).contains("The width of")
}

// Some fields, each with its name in a refusal.
const some_fields: List<(Text, Field)> = [
  ("Width", :width),
  ("Height", :height),
  ("The width of n", :letter("n")),
  ("The width of o", :letter("o")),
  ("Between words", :word_gap),
  ("Large lines, times", :large_times),
  ("Hang punctuation, %", :hang_percent),
  ("A nib", :new_nib),
]

test "the screen names just the fields whose refusals haven't been dealt with" (seed: u64) {
  set_time_limit(120s)

  var rng = random.new(seed), desk = Desk(two_letters(""), (120, 24))
  var standing = List<(Str, Str)>()
  for _ in 0..12 {
    (name, field) = some_fields[rng.below(some_fields.size)]
    desk.go_to(field)
    card = copy desk.card()
    is_share = field is :hang_percent
    out_of_range: Str = if is_share { "101" } else { "0" }
    accepted: Text = if is_share { "45{enter}" } else { "4.5{enter}" }

    // The last choice of each list has a sign, though the Nibs page has nothing to nudge.
    step = rng.below(8)
    choice = rng.below(if field is :new_nib and step > 5 { 2 } else { 3 })
    match step {
      0..=3 => {
        typed = [out_of_range, "3.125", "+2"][choice]
        _ = desk.press("{typed}{enter}")
        standing.retain(((other, _)) => other != name)
        standing.push((name, typed))
      }
      4 => _ = desk.press(["7{escape}", "7{backspace}", "+7{escape}"][choice])
      5 => {
        _ = desk.press(escape)
        standing.clear()
      }
      else => {
        _ = desk.press(["3{enter}", accepted, "+"][choice])
        standing.retain(((other, _)) => other != name)
      }
    }

    if step <= 5 { expect desk.card() == card }
    shown = messages(desk.turn_to(Page.all[rng.below(Page.all.size)]))
    for (title, _) in some_fields {
      expect shown.count(title) == standing.count(((other, _)) => other == title)
    }

    if standing.last() is some((title, typed)) {
      expect shown.contains("{title} can't be {typed}.")
    }
  }
}

test "the latest refusal is shown in full, and the others are named or else counted" {
  var desk = Desk(two_letters("no"), (each(40, 60, 80, 200), 24))
  others = "abcdefghijkl"[..each(0, 1, 2, 4, 5, 12)].char_list()
  _ = desk.turn_to(:letters)
  shown = messages(desk.press(others.map(letter => "{letter}0").join("") + "z3.125{enter}"))
  expect shown.contains("z can't be 3.125. Use a number from 0.01 to 100, to 2 decimal places.")

  unnamed = others.count(letter => not shown.contains("The width of {letter}"))
  expect if unnamed == 0 { not shown.contains("more") } else { shown.contains(" {unnamed} more") }
}

test "refusals and other messages don't hide each other, even after a long paste" {
  var desk = Desk(two_letters("not " + "n".repeat(90)))
  _ = desk.turn_to(:shape)
  shown = messages(desk.press("0{enter}{down}{paste("no\n".repeat(999))}{enter}{ctrl_t}"))
  for part in ["OVERFLOW", "Height can't be no", "1 decimal place.", "Width", "now borrow"] {
    expect shown.contains(part)
  }
}
