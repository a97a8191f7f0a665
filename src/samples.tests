// Designs for tests to start from, and what the program makes of one.
import ./design { Design }
import ./hand { Extent, Hand, Share }
import ./guide
import ./plan { Plan }
import ./shape { Shape }

pub fn plan_for(card: Design) -> Plan {
  :planned(made) = plan.make(card) else panic("there's no plan")
  made
}

pub fn guide_for(card: Design) -> Text { guide.text(plan_for(card)) }

pub fn invitation() -> Design {
  Design {
    wording: "Together with their families Ann~Lee and Tom~Okafor invite you to their wedding",
    hand: Hand { borrows_sample: true },
  }
}

// With the 1 mm nib, each "no" is 6.5 mm long, and each line is 11 mm high.
pub fn two_letters(wording: Str) -> Design {
  Design { wording, nibs: [1, 2], hand: Hand { widths: Map.of_pairs([("n", 3), ("o", 3)]) } }
}

// This is quick to lay out, for tests that do so at every key.
pub fn small_card(wording: Str = "no on") -> Design {
  Design { ..two_letters(wording), shape: Shape { outline: :oval, width: 30, height: 15 } }
}

// A line of ten a's is too long to share the middle of this diamond with another.
pub fn tight_diamond(wording: Str, a_width: Extent = 8) -> Design {
  Design {
    wording,
    shape: Shape { outline: :diamond, width: 100, height: 100 },
    nibs: [1],
    hand: Hand { widths: Map.of_pairs([("a", a_width), ("b", 3)]) },
  }
}

// The usual card, with every plain letter 3 wide.
pub fn even_letters(wording: Str) -> Design {
  letters = "abcdefghijklmnopqrstuvwxyzABCDEFGHIJKLMNOPQRSTUVWXYZ"
  var card = Design { wording }
  for letter in letters.chars { card.hand.widths["{letter}"] = 3 }
  card
}

pub fn large_names() -> Design {
  even_letters(
    "Together with their families\n^Ann~Lee\nand\n^Tom~Okafor\ninvite you to their wedding"
  )
}

// The usual card with the 1 mm nib chosen, where each piece of punctuation is 1 wide.
pub fn punctuated(wording: Str, hang_percent: Share = 100) -> Design {
  var card = Design { ..even_letters(wording), nibs: [1, 1.5], chosen_nib: 1 }
  for char in ",.;:!)".chars { card.hand.widths["{char}"] = 1 }
  card.hand.hang_percent = hang_percent
  card
}

pub fn note(hang_percent: Share) -> Design {
  punctuated("Dear~Ann,\nwith~love\nfrom~Tom.", hang_percent)
}

pub fn wide_comma(wording: Str, hang_percent: Share = 100) -> Design {
  var card = punctuated(wording, hang_percent)
  card.hand.widths[","] = 40
  card
}
