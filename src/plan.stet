// Tries each of her nibs, and lays the words out for one of them.
import ./design { Design }
import ./hand { Word }
import ./layout { Layout }
import ./pen { Nib, Pen }
import ./wording

pub data Trial { nib: Nib, words_over: Size }

pub data Plan {
  trials: List<Trial>,
  // The largest nib that takes all of the words.
  largest: Nib?,
  layout: Layout,
  // The letters whose widths came from the sample.
  borrowed: List<Text>,
}

pub type Outcome = no_words | unmeasured(List<Text>) | no_nibs | planned(Plan)

// Lays the words out for the nib that she chose, or else the largest that works. If none does, it's
// the smallest, to show how much has to be cut.
pub fn make(card: Design) -> Outcome {
  tokens = wording.split(card.wording)
  if tokens.is_empty() { return :no_words }
  words = card.hand.measure(tokens) catch missing { return :unmeasured(missing.letters) }
  smallest = card.nibs.min() else return :no_nibs

  trials = card.nibs.map(nib => Trial { nib, words_over: words_over(card, nib, words) })
  largest = largest_working(trials)
  nib = card.chosen_nib else largest else smallest
  :planned(Plan {
    trials,
    largest,
    layout: layout.lay_out(card.shape, Pen { nib, spacing: card.hand.spacing }, words),
    borrowed: card.hand.borrowed(tokens),
  })
}

fn words_over(card: Design, nib: Nib, words: [Word]) -> Size {
  layout.words_over(card.shape, Pen { nib, spacing: card.hand.spacing }, words)
}

fn largest_working(trials: [Trial]) -> Nib? {
  trials.filter(trial => trial.words_over == 0).max_by(trial => trial.nib)?.nib
}
