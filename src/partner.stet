// Which of her nibs writes the large lines, beside each ordinary nib.
import ./design { Design }
import ./pen { Nib, NibSize }

spec fn is_wide_enough(other: Nib, card: Design, nib: Nib) -> Bool {
  other.units * 100 >= nib.units * card.hand.spacing.large_times.units
}

// Nibs are whole hundredths of a millimeter, so rounding this up rules none of them out.
pub fn least_size(card: Design, nib: Nib) -> NibSize {
  claim 0 <= result.units * 100 - nib.units * card.hand.spacing.large_times.units < 100

  NibSize.units((nib.units * card.hand.spacing.large_times.units).ceil_div(100))
}

pub fn of(card: Design, nib: Nib) -> Nib? {
  claim if result is some(found) { card.nibs.has(found) and is_wide_enough(found, card, nib) }
  claim every other in card.nibs {
    if is_wide_enough(other, card, nib) { result is some(found) and found <= other }
  }

  // Large lines never come out smaller than the others.
  claim if result is some(found) { found >= nib }

  least = least_size(card, nib)
  card.nibs.filter(other => other >= least).min()
}
