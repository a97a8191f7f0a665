// Tries each of her nibs, and lays the words out for one of them.
import ./design { Design }
import ./hand { Word, are_same_words, letters_of, uses_letter, width_of }
import ./layout { Layout, all_words }
import ./pen { Nib, Pens }
import ./sheet { Block, is_arrangement, is_most_that_fit }
import ./wording

pub data Trial { nib: Nib, words_over: Size }

pub data Plan {
  trials: List<Trial>,
  // The largest nib that takes all of the words.
  largest: Nib?,
  layout: Layout,
  // The letters whose widths came from the sample.
  borrowed: List<Text>,
}

pub type Outcome = no_words | unmeasured(List<Text>) | no_nibs | planned(Plan)

spec fn pens_of(card: Design, nib: Nib) -> Pens {
  Pens { nib, partner: nib, spacing: card.hand.spacing }
}

// Whether there's any way at all to write these words in her shape with this nib.
spec fn works(card: Design, nib: Nib, words: [Word]) -> Bool {
  any block: Block {
    is_arrangement(card.shape, pens_of(card, nib), words, block)
      and block.word_count() == words.size
  }
}

// The recommended nib is one of hers and works, and no larger nib of hers does.
spec fn is_best_nib(largest: Nib?, card: Design, words: [Word]) -> Bool {
  match largest {
    none => every nib in card.nibs { not works(card, nib, words) }
    some(best) => card.nibs.has(best) and works(card, best, words) and every nib in card.nibs {
      if nib > best { not works(card, nib, words) }
    }
  }
}

// Each of her nibs has a trial, which counts just the words that no arrangement could take.
spec fn are_fair(trials: [Trial], card: Design, words: [Word]) -> Bool {
  trials.size == card.nibs.size and every at, trial in trials {
    trial.nib == card.nibs[at]
      and is_most_that_fit(
        words.size - trial.words_over,
        card.shape,
        pens_of(card, trial.nib),
        words,
      )
  }
}

pub fn make(card: Design) -> Outcome {
  spec typed = wording.split(card.wording)

  // There's a plan whenever she has some words, a nib and a width for every letter.
  claim (result is :planned(_))
    == (typed.size > 0 and card.nibs.size > 0 and every token in typed {
      every letter in letters_of(token.text) { card.hand.width(letter) is not none }
    })

  // The layout is of her shape, and has just the words that she typed, with their ties.
  claim if result is :planned(made) {
    made.layout.shape == card.shape
      and made.layout.pens.spacing == card.hand.spacing
      and are_same_words(all_words(made.layout), typed)
  }

  // Each word is as wide as its letters and the gaps between them.
  claim if result is :planned(made) {
    every word in all_words(made.layout) {
      word.width == width_of(letters_of(word.text), card.hand)
    }
  }

  // Each letter that she hasn't measured is listed.
  claim if result is :planned(made) {
    every letter: Text {
      made.borrowed.has(letter) == (uses_letter(typed, letter) and not card.hand.widths.has(letter))
    }
  }

  // The recommended nib, and the count of words over for each, are judged by all arrangements.
  claim if result is :planned(made) { is_best_nib(made.largest, card, all_words(made.layout)) }
  claim if result is :planned(made) { are_fair(made.trials, card, all_words(made.layout)) }

  // It's laid out for the nib that she chose, or else the recommended one, or else her smallest.
  claim if result is :planned(made) {
    match (card.chosen_nib else made.largest) {
      some(nib) => made.layout.pens.nib == nib
      none => card.nibs.has(made.layout.pens.nib)
        and every nib in card.nibs { made.layout.pens.nib <= nib }
    }
  }

  // No word overflows that could have been fitted, and none does with the recommended nib.
  claim if result is :planned(made) {
    is_most_that_fit(
      typed.size - made.layout.overflow.size,
      card.shape,
      made.layout.pens,
      all_words(made.layout),
    )
  }

  claim if result is :planned(made) and made.largest == made.layout.pens.nib {
    made.layout.overflow.is_empty()
  }

  tokens = wording.split(card.wording)
  if tokens.is_empty() { return :no_words }
  words = card.hand.measure(tokens) catch missing { return :unmeasured(missing.letters) }
  if card.nibs.is_empty() { return :no_nibs }
  :planned(try_nibs(card, words, card.hand.borrowed(tokens)))
}

// Lays the words out for the nib that she chose, or else the largest that works. If none does, it's
// the smallest, to show how much has to be cut.
fn try_nibs(card: Design, words: [Word], take borrowed: List<Text>) -> Plan {
  require not card.nibs.is_empty()
  claim is_best_nib(result.largest, card, words)
  claim if result.largest == result.layout.pens.nib { result.layout.overflow.is_empty() }

  trials = trials_of(card, words)
  largest = largest_working(trials)
  nib = card.chosen_nib else largest else card.nibs.sorted()[0]
  laid = layout.lay_out(card.shape, Pens { nib, partner: nib, spacing: card.hand.spacing }, words)
  prove if largest == nib { works(card, nib, words) }
  Plan { trials, largest, layout: laid, borrowed }
}

fn trials_of(card: Design, words: [Word]) -> List<Trial> {
  claim are_fair(result, card, words)

  var trials = List<Trial>()
  for nib in card.nibs {
    writer = Pens { nib, partner: nib, spacing: card.hand.spacing }
    trials.push(Trial { nib, words_over: layout.words_over(card.shape, writer, words) })
  }

  trials
}

fn largest_working(trials: [Trial]) -> Nib? {
  claim if result is some(nib) {
    any trial in trials { trial.nib == nib and trial.words_over == 0 }
  }

  claim every trial in trials {
    if trial.words_over == 0 { result is some(nib) and trial.nib <= nib }
  }

  trials.filter(trial => trial.words_over == 0).max_by(trial => trial.nib)?.nib
}
