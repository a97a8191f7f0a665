// Designs for tests to start from.
import ./design { Design }
import ./hand { Hand }

pub fn invitation() -> Design {
  Design {
    wording: "Together with their families Ann~Lee and Tom~Okafor invite you to their wedding",
    hand: Hand { borrows_sample: true },
  }
}

// With the 1 mm nib, each "no" is 6.5 mm long, and each line is 11 mm high.
pub fn two_letters(wording: Str) -> Design {
  Design { wording, nibs: [1, 2], hand: Hand { widths: Map.of_pairs([("n", 3), ("o", 3)]) } }
}
