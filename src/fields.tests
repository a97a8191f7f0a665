// The range and the nudge of each field.
import ./desk { Desk, messages }
import ./keyboard { down, enter, escape, up }
import ./samples { invitation }

test "a number that's out of range or too precise is refused, and changes nothing" {
  var desk = Desk(invitation())
  _ = desk.turn_to(:shape)
  typed = each("0", "5000.1", "90.25", "1.2.3", ".", "99999999999999999999999")
  expect desk.press("{typed}{enter}")
    .contains("Width can't be {typed}. Use a number from 1 to 5000")
  expect desk.card() == invitation() and desk.editor.selected == 0
  expect desk.press(down).contains("Width can't be {typed}.")
  expect not desk.press(escape).contains("can't be")
}

test "each spacing has its own field" {
  var desk = Desk(invitation())
  _ = desk.turn_to(:spacing)
  _ = desk.press("1{enter}2{enter}3.5{enter}0{enter}.25{enter}6{enter}1.75{enter}40{enter}")
  expect desk.card().hand.spacing == hand.Spacing {
    ascender: 1,
    x_height: 2,
    descender: 3.5,
    line_gap: 0,
    letter_gap: 0.25,
    word_gap: 6,
    large_times: 1.75,
  }

  expect desk.card().hand.hang_percent == 40
  shown = desk.editor.page_fields().map(field => value(desk.card(), field))
  expect shown == ["1", "2", "3.5", "0", "0.25", "6", "1.75", "40"]
  desk.go_to(:word_gap)
  expect desk.press("0{enter}").contains("Between words can't be 0.")
}

test "large lines are from 1 to 10 times as wide, typed or nudged" {
  var desk = Desk(invitation())
  desk.go_to(:large_times)
  typed = each("0.99", "10.01", "1.505", "+2")
  expect messages(desk.press("{typed}{enter}"))
    .contains("Large lines, times can't be {typed}. Use a number")
  expect desk.card() == invitation()

  _ = desk.press("+")
  expect desk.card().hand.spacing.large_times == 1.6
  expect not desk.press("{enter}{up}10{enter}").contains("can't be")
  expect not desk.press("{up}1{enter}{up}").contains("can't be")
  expect desk.press("-").contains("can't be 0.9") and desk.card().hand.spacing.large_times == 1
}

test "the share that hangs is a whole number from 0 to 100, and is nudged by 10" {
  var desk = Desk(invitation())
  desk.go_to(:hang_percent)
  typed = each("101", "12.5", "-5", "+5", "50%")
  expect messages(desk.press("50{enter}{typed}{enter}"))
    .contains("Hang punctuation, % can't be {typed}. Use a number")
  expect desk.card().hand.hang_percent == 50

  expect not desk.press("+").contains("can't be")
  expect desk.card().hand.hang_percent == 60
  expect desk.press("{enter}95{enter}+").contains("can't be 105")
  expect desk.press("{enter}0{enter}-").contains("can't be -10")
  expect desk.press("{enter}90{enter}+").contains("Hang punctuation, %        100")
}

test "a refusal gives the field's range, or else says that a sign isn't allowed" {
  (field, typed, expected) = each(
    (Field.width, "-5", "from 1 to 5000, to 1 decimal place."),
    (Field.width, "+0", "from 1 to 5000, to 1 decimal place."),
    (Field.ascender, "100.01", "from 0 to 100, to 2 decimal places."),
    (Field.x_height, "0", "from 0.01 to 100, to 2 decimal places."),
    (Field.new_nib, "-0.6", "from 0.01 to 100, to 2 decimal places."),
    (Field.large_times, "10.01", "from 1 to 10, to 2 decimal places."),
    (Field.hang_percent, "101", "from 0 to 100, with no decimal places."),
    (Field.width, "+5", "with no sign."),
    (Field.ascender, "-0", "with no sign."),
    (Field.new_nib, "+0.6", "with no sign."),
  )
  var desk = Desk(invitation())
  desk.go_to(field)
  shown = messages(desk.press(typed + enter))
  expect shown.contains("can't be {typed}. Use a number {expected}")
  expect desk.card() == invitation()
}
