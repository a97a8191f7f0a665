// Typing a number, with or without a sign.
import random
import ./app { Page }
import ./design { Design }
import ./desk { Desk }
import ./fields
import ./keyboard { backspace, down, enter, escape, paste, right, tab, up }
import ./samples { invitation, two_letters }

test "the shape's size is typed, and the layout follows" {
  var desk = Desk(invitation())
  _ = desk.turn_to(:shape)
  expect desk.press("20").contains("20_")
  expect desk.press("5{backspace}0{enter}150,5{enter}").contains("200 × 150.5 mm oval, 2 mm nib")
  expect desk.press("++{up}-").contains("199 × 152.5 mm")
}

test "a number is stored by leaving its field, and dropped by Escape" {
  var desk = Desk(invitation())
  _ = desk.turn_to(:shape)
  _ = desk.press("7{escape}")
  expect desk.press("{down}80{tab}").contains("140 × 80 mm")
  expect desk.editor.page == :letters
}

test "a comma is a decimal point, at the start of a number and in a paste too" {
  var desk = Desk(invitation())
  _ = desk.turn_to(:spacing)
  _ = desk.press(each(",5", paste("0,5")) + enter)
  expect desk.card().hand.spacing.ascender == 0.5
}

test "a fraction, a unit or a second number is refused whole" {
  (page, typed) = each(
    (Page.letters, "2 1/2"),
    (Page.letters, "2½"),
    (Page.spacing, "1/2"),
    (Page.shape, "150x90"),
    (Page.shape, "14 cm"),
    (Page.nibs, "1.6 mm"),
  )
  var desk = Desk(invitation())
  _ = desk.turn_to(page)
  screen = desk.press("{typed}{enter}")
  expect desk.card() == invitation() and screen.contains("can't be {typed}.")
}

const number_parts: [Str] = ["0", "1", "2", "5", ".", ",", " ", "/", "½", "x", "mm", "'"]

test "what's typed or pasted into a field is read as one number, or refused" (seed: u64) {
  var rng = random.new(seed), desk = Desk(two_letters("no"))
  _ = desk.turn_to([Page.shape, :letters, :spacing, :nibs][rng.below(4)])
  field = desk.editor.field() else panic("each of these pages has a field")

  // On the Letters page, the last three parts and a comma at the start are letters' keys.
  (first_count, count) = if field is :letter(_) { (5, 9) } else { (6, 12) }
  var typed = "{number_parts[rng.below(first_count)]}"
  for _ in 0..rng.below(4) { typed.add(number_parts[rng.below(count)]) }

  var expected = copy desk.card(), is_refused = false
  {
    expected = fields.with_number(expected, field, typed.trim().replace(",", "."))
  } catch _ {
    is_refused = true
  }

  screen = desk.press(each("{typed}{enter}", "{paste(typed)}{enter}"))
  expect desk.card() == expected and screen.contains("can't be") == is_refused
}

test "a hyphen's width doesn't replace that of the letter before it" {
  var desk = Desk(Design { wording: "m-m" })
  _ = desk.turn_to(:letters)
  screen = desk.press("m5-1.5{enter}")
  expect desk.card().hand.widths == Map.of_pairs([("m", 5)])
  expect screen.contains("The width of m can't be -1.5.")
  expect screen.contains("Arrows reach digits and . + -")
}

test "a signed spacing is refused, and a sign by itself nudges" {
  var desk = Desk(invitation())
  desk.go_to(:letter_gap)
  screen = desk.press("-0.2{enter}")
  expect desk.card() == invitation() and screen.contains("Between letters can't be -0.2.")
  expect not desk.press("--").contains("can't be")
  expect desk.card().hand.spacing.letter_gap == 0.3
}

// These leave a field as it is, typed, nudged, refused or at either end of its range.
const keys_before_sign: List<Text> = [
  "",
  "5",
  "4{enter}",
  "+",
  "--",
  "7+",
  "3.125",
  "0.05",
  "1",
  "100",
  "-2",
]

const numbers_after_sign: List<Text> = ["0", "2", "1.5", ".5", "1,5", "3.125", paste("2")]

test "a signed number leaves the design as if it had never been typed" (seed: u64) {
  set_time_limit(120s)

  // The Letters page opens at t, whose width is borrowed or missing.
  var rng = random.new(seed), card = two_letters("not")
  card.hand.borrows_sample = rng.below(2) == 0
  page = each(Page.shape, :letters, :spacing)
  to_field: Str = if page is :letters { "n" } else { down }
  earlier = to_field.repeat(rng.below(3)) + keys_before_sign[rng.below(keys_before_sign.size)]
  sign = each("+", "-")
  number = numbers_after_sign[rng.below(numbers_after_sign.size)]

  var desk = Desk(card), unsigned = Desk(card)
  _ = desk.turn_to(page)
  _ = unsigned.turn_to(page)
  screen = desk.press("{earlier}{sign}{number}{enter}")
  _ = unsigned.press("{earlier}{enter}")
  expect desk.card() == unsigned.card() and screen.contains("can't be {sign}")
}

test "a nudge is kept, and the next number has no sign, once another key has come between" {
  var desk = Desk(two_letters("no"))
  _ = desk.turn_to(:letters)
  _ = desk.press("n-" + each("o", right, enter) + "2{enter}")
  expect desk.card().hand.widths == Map.of_pairs([("n", 2.9), ("o", 2)])
}

test "a character between a sign and a number parts them" {
  var desk = Desk(invitation())
  desk.go_to(:width)
  expect not desk.press("-x5{enter}").contains("can't be")
  expect desk.card().shape.width == 5
}

test "a comma never marks thousands" {
  var desk = Desk(invitation())
  desk.go_to(:new_nib)
  expect not desk.press("1,500{enter}").contains("can't be") and desk.card() == invitation()
  expect desk.press("1,255{enter}").contains("A nib can't be 1.255.")
  expect desk.card() == invitation()

  _ = desk.press("1,250{enter}")
  expect desk.card().nibs == [0.5, 0.75, 1, 1.25, 1.5, 2, 2.5]
}
