// The Letters page.
import random
import ./desk { Desk }
import ./hand
import ./keyboard { delete, enter }
import ./samples { two_letters }

test "Enter goes through just the letters that the wording needs" {
  var desk = Desk(two_letters("Zoë on 4"))
  expect desk.turn_to(:letters).contains("These letters need a width: Z ë 4")
  expect desk.press("5.5{enter}3{enter}2.75{enter}")
    .contains("Your largest nib that works is 2 mm.")
  expect desk.card().hand.widths
    == Map.of_pairs([("n", 3), ("o", 3), ("Z", 5.5), ("4", 3), ("ë", 2.75)])
}

test "a letter's key goes to its width, which can be typed, nudged and forgotten" {
  var desk = Desk(two_letters("no"))
  _ = desk.turn_to(:letters)
  screen = desk.press("m5i1.5n++o{delete}")
  expect desk.card().hand.widths == Map.of_pairs([("n", 3.2), ("m", 5), ("i", 1.5)])
  expect screen.contains("m 5") and screen.contains("o?") and screen.contains("need a width: o")
}

test "a letter that isn't on the page yet gets its own width" {
  var desk = Desk(two_letters("no"))
  _ = desk.turn_to(:letters)
  screen = desk.press("n4é1.5{enter}")
  expect desk.card().hand.widths == Map.of_pairs([("n", 4), ("o", 3), ("é", 1.5)])
  expect screen.contains("é 1.5")
}

test "a letter's key goes to it even if the number before it is refused" {
  var desk = Desk(two_letters("no"))
  _ = desk.turn_to(:letters)
  expect desk.press("n2.125o").contains("The width of n can't be 2.125.")
  _ = desk.press("1{enter}")
  expect desk.card().hand.widths == Map.of_pairs([("n", 3), ("o", 1)])
}

test "a width that's forgotten can be typed again, even if the wording doesn't use its letter" {
  var card = two_letters("no")
  card.hand.widths["é"] = 2
  card.hand.widths["ü"] = 4
  var desk = Desk(card)
  _ = desk.turn_to(:letters)
  _ = desk.press("é{delete}1{enter}")
  expect desk.card().hand.widths == Map.of_pairs([("n", 3), ("o", 3), ("é", 1), ("ü", 4)])
}

// Each key, and the letter that it makes in a wording. The Greek key is another code for its
// letter.
const letter_keys: [(Str, Str)] = [
  ("n", "n"),
  ("W", "W"),
  ("?", "?"),
  ("ë", "ë"),
  ("é", "é"),
  ("ß", "ß"),
  ("’", "’"),
  ("(", "("),
  ("\u{1f71}", "\u{3ac}"),
  ("福", "福"),
]

test "only the letter whose key was pressed last has its width changed" (seed: u64) {
  var rng = random.new(seed), desk = Desk(two_letters("no ë"))
  var expected = copy desk.card().hand.widths
  _ = desk.turn_to(:letters)
  for _ in 0..12 {
    (key, letter) = letter_keys[rng.below(letter_keys.size)]
    var keys = "{key}"
    if rng.below(3) == 0 {
      keys.add(delete)
      expected.retain((other, _) => other != letter)
    }

    if rng.below(4) == 0 {
      keys.add("2.125")
    } else {
      width = hand.NibWidths.units(rng.between(1, 900))
      keys.add(width.text())
      expected[letter] = width
    }

    _ = desk.press(if rng.below(2) == 0 { keys } else { keys + enter })
  }

  _ = desk.press(enter)
  expect desk.card().hand.widths == expected
}
