// Tries each of her nibs, and lays the words out for one of them.
import ./design { Design }
import ./hand { Word }
import ./layout { Layout, all_words }
import ./pen { Nib, Pen }
import ./wording

pub data Trial { nib: Nib, words_over: Size }

pub data Plan {
  trials: List<Trial>,
  // The largest nib that takes all of the words.
  largest: Nib?,
  layout: Layout,
  // The letters whose widths came from the sample.
  borrowed: List<Text>,
}

pub type Outcome = no_words | unmeasured(List<Text>) | no_nibs | planned(Plan)

pub fn make(card: Design) -> Outcome {
  // The layout is of her shape, and has just the words that she typed, with their ties.
  claim if result is :planned(made) {
    made.layout.shape == card.shape
      and made.layout.pen.spacing == card.hand.spacing
      and hand.are_same_words(all_words(made.layout), wording.split(card.wording))
  }

  tokens = wording.split(card.wording)
  if tokens.is_empty() { return :no_words }
  words = card.hand.measure(tokens) catch missing { return :unmeasured(missing.letters) }
  if card.nibs.is_empty() { return :no_nibs }
  :planned(try_nibs(card, words, card.hand.borrowed(tokens)))
}

// Lays the words out for the nib that she chose, or else the largest that works. If none does, it's
// the smallest, to show how much has to be cut.
fn try_nibs(card: Design, words: [Word], take borrowed: List<Text>) -> Plan {
  require not card.nibs.is_empty()
  claim all_words(result.layout) == words
  claim result.layout.shape == card.shape and result.layout.pen.spacing == card.hand.spacing

  // The recommended nib is one of hers, and takes all of the words.
  claim if result.largest is some(nib) { card.nibs.has(nib) and words_over(card, nib, words) == 0 }

  // No larger nib of hers does.
  claim every nib in card.nibs {
    if words_over(card, nib, words) == 0 { result.largest is some(largest) and nib <= largest }
  }

  // Unless she chose another, it's the nib that's laid out, and nothing overflows.
  claim if result.largest is some(nib) and card.chosen_nib is none {
    result.layout.pen.nib == nib and result.layout.overflow.is_empty()
  }

  trials = card.nibs.map(nib => Trial { nib, words_over: words_over(card, nib, words) })
  largest = largest_working(trials)
  nib = card.chosen_nib else largest else card.nibs.sorted()[0]
  laid = layout.lay_out(card.shape, Pen { nib, spacing: card.hand.spacing }, words)
  Plan { trials, largest, layout: laid, borrowed }
}

fn words_over(card: Design, nib: Nib, words: [Word]) -> Size {
  layout.words_over(card.shape, Pen { nib, spacing: card.hand.spacing }, words)
}

fn largest_working(trials: [Trial]) -> Nib? {
  trials.filter(trial => trial.words_over == 0).max_by(trial => trial.nib)?.nib
}
