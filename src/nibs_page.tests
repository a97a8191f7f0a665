// The Nibs page.
import random
import ./app { Page }
import ./design { Design }
import ./desk { Desk }
import ./keyboard { delete, down, end, enter, paste }
import ./samples { invitation, large_names, two_letters }

test "each nib says whether it works, and one can be added or removed" {
  var desk = Desk(invitation())
  screen = desk.turn_to(:nibs)
  expect screen.contains("1 mm  works") and screen.contains("1.5 mm  largest that works")
  expect screen.contains("2 mm  7 words over")
  expect desk.press("1.6{enter}").contains("1.6 mm  largest that works")
  expect desk.press("0{enter}").contains("A nib can't be 0.")
  expect desk.press(delete.repeat(8)).contains("There are no nibs to try.")
  expect desk.press(" 1{enter}").contains("Your largest nib that works is 1 mm.")
}

test "a signed nib is refused, and adds no nib" {
  var desk = Desk(invitation())
  _ = desk.turn_to(:nibs)
  typed = each("-0.6", "+0.6", "-.6", "3-4")
  screen = desk.press(each("{typed}{enter}", "{paste(typed)}{enter}"))
  expect desk.card() == invitation() and screen.contains("A nib can't be {typed}.")
}

test "on Nibs, a sign by itself does nothing" {
  var desk = Desk(two_letters("no"))
  _ = desk.turn_to(:nibs)
  expect not desk.press("- +{down}3{enter}").contains("can't be")
  expect desk.card().chosen_nib == 1 and desk.card().nibs == [1, 2, 3]
}

test "Delete removes the highlighted nib, even while a smaller one is being typed" {
  var desk = Desk(two_letters("no"))
  _ = desk.turn_to(:nibs)
  _ = desk.press("{down}0.6{delete}")
  expect desk.card().nibs == [0.6, 1]
}

test "adding nibs never moves the highlight to another one" (seed: u64) {
  // A file may list its nibs in any order.
  var rng = random.new(seed), card = Design { nibs: [0.5, 1, 1.5, 2] }
  rng.shuffle(edit card.nibs)
  row = rng.below(card.nibs.size)
  var desk = Desk(card)
  _ = desk.turn_to(:nibs)
  _ = desk.press(down.repeat(row))
  for _ in 0..rng.below(4) { _ = desk.press("{rng.below(3)}.{rng.below(10)}{enter}") }
  _ = desk.press(" ")
  expect desk.card().chosen_nib == card.nibs[row]
}

test "Space lays the words out for one nib, and again goes back to the largest that works" {
  var desk = Desk(invitation())
  _ = desk.turn_to(:nibs)
  screen = desk.press("{end} ")
  expect screen.contains("chosen 2.5 mm nib") and screen.contains("OVERFLOW")
  expect desk.press(" ").contains("oval, 1.5 mm nib")
}

test "with a large paragraph, each nib shows its partner, whichever is chosen" {
  var desk = Desk(large_names())
  _ = desk.turn_to(:nibs)
  screen = desk.press(each("", " ", "{end} ", "-0.6{enter}"))
  expect desk.card().nibs.size == 6 and screen.contains("140 × 100 mm oval ─")
  for row in [
    " 0.5 mm with 0.75 mm  works",
    "0.75 mm with 1.5 mm   works",
    "   1 mm with 1.5 mm   largest that works",
    " 1.5 mm with 2.5 mm   7 words over",
    "   2 mm has no partner",
    " 2.5 mm has no partner",
  ] {
    expect screen.contains(row)
  }
}

test "with no large paragraph, the Nibs page has no partners" {
  var desk = Desk(invitation())
  screen = desk.turn_to(:nibs)
  expect not screen.contains("mm with") and not screen.contains("partner")
}

test "a chosen nib with no partner says so on every page, until one is added" {
  var desk = Desk(Design { ..large_names(), chosen_nib: 2 })
  expect desk.turn_to(each(Page.all)).contains("The 2 mm nib needs a partner of at least 3 mm.")
  _ = desk.turn_to(:nibs)
  screen = desk.press("3{enter}")
  expect screen.contains("2 mm with 3 mm") and not screen.contains("needs a partner")
}

test "a nib never has another's trial while the plan is late" {
  var desk = Desk(invitation(), (each(40, 80), 24))
  _ = desk.turn_to(:nibs)
  desk.is_stalled = true
  screen = desk.press("0.6{enter}")
  expect screen.contains("Still working…") and not screen.contains("0.6 mm  works")
  expect screen.contains("1.5 mm  largest that works") and screen.contains("2 mm  7 words over")
}
