fn small_hand() -> Hand {
  Hand { widths: Map.of_pairs([("a", 3.25), ("n", 3), ("A", 6)]) }
}

fn widths(hand: Hand, text: Str) -> List<Size> {
  hand.measure(wording.split(text)).map(word => word.width)
}

test "a word is as wide as its letters and the gaps between them" {
  expect widths(small_hand(), "a an Anna") == [325, 675, 1675]
}

test "each letter with no width is reported once, and none is guessed" {
  expect widths(small_hand(), "Nan and Dan, ä dad") fails Unmeasured {
    letters: ["N", "d", "D", ",", "ä"],
  }
}

test "a letter and an accent that has no single character are measured together" {
  hand = Hand { widths: Map.of_pairs([("n\u{308}", 4)]) }
  expect widths(hand, "n\u{308}") == [400]
}

test "the sample fills in only for letters that she hasn't measured, and they're listed" {
  hand = Hand { ..small_hand(), borrows_sample: true }
  expect widths(hand, "a m é") == [325, 500, 250]
  expect hand.borrowed(wording.split("a m é")) == ["m", "é"]
  expect widths(hand, "a ☃") fails Unmeasured { letters: ["☃"] }
}

test "the sample has every plain letter and digit" {
  for code in 0..128 {
    byte = u8(code)
    if byte.is_letter() or byte.is_digit() { expect sample_width("{Char(byte)}") is not none }
  }
}

fn punctuation_widths(text: Str) -> List<Size> {
  var hand = Hand { ..small_hand(), borrows_sample: true }
  hand.widths[","] = 1.25
  hand.measure(wording.split(text)).map(word => word.punctuation_width)
}

test "the punctuation that ends a word is measured with a gap for each piece" {
  expect punctuation_widths("a, a. a; a: a... a.a;, a), a.\u{301},")
    == [175, 150, 150, 150, 450, 325, 175, 175]
}

test "a word has no punctuation to hang if it ends in anything else, or has nothing else" {
  expect punctuation_widths(each("a", "a!", "a.)", ",a", "a.\u{301}", ",", ".,;:", "^...")) == [0]
}
