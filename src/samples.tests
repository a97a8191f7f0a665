// Designs for tests to start from.
import ./design { Design }
import ./hand { Extent, Hand }
import ./shape { Shape }

pub fn invitation() -> Design {
  Design {
    wording: "Together with their families Ann~Lee and Tom~Okafor invite you to their wedding",
    hand: Hand { borrows_sample: true },
  }
}

// With the 1 mm nib, each "no" is 6.5 mm long, and each line is 11 mm high.
pub fn two_letters(wording: Str) -> Design {
  Design { wording, nibs: [1, 2], hand: Hand { widths: Map.of_pairs([("n", 3), ("o", 3)]) } }
}

// A line of ten a's is too long to share the middle of this diamond with another.
pub fn tight_diamond(wording: Str, a_width: Extent = 8) -> Design {
  Design {
    wording,
    shape: Shape { outline: :diamond, width: 100, height: 100 },
    nibs: [1],
    hand: Hand { widths: Map.of_pairs([("a", a_width), ("b", 3)]) },
  }
}
