// Tries each of her nibs, and lays the words out for one of them.
import ./design { Design }
import ./hand {
  Hand, Word, are_paragraphs, are_same_words, is_punctuation_width, letters_of, uses_letter,
  width_of,
}
import ./layout { Layout, all_words }
import ./partner
import ./pen { Nib, NibSize, Pens }
import ./sheet { Block, is_arrangement, is_most_that_fit }
import ./wording

// A nib that needs a partner and has none isn't tried, and so has no count.
pub data Trial { nib: Nib, words_over: Size? }

pub data Plan {
  trials: List<Trial>,
  // The largest nib that takes all of the words.
  largest: Nib?,
  layout: Layout,
  // The letters whose widths came from the sample.
  borrowed: List<Text>,
}

// The nib to lay the words out for has no partner, though others may work.
pub data NoPartner { trials: List<Trial>, largest: Nib?, nib: Nib, needed: NibSize }

pub type Outcome =
  | no_words
  | unmeasured(List<Text>)
  | no_nibs
  | no_partner(NoPartner)
  | planned(Plan)

// Partners play no part unless some of the words are large.
fn pens_for(card: Design, nib: Nib, has_large: Bool) -> Pens? {
  claim if result is some(pens) { pens.nib == nib and pens.spacing == card.hand.spacing }
  claim if has_large { result?.partner == partner.of(card, nib) } else { result?.partner == nib }

  second = if has_large { try partner.of(card, nib) } else { nib }
  Pens { nib, partner: second, spacing: card.hand.spacing }
}

spec fn pens_of(card: Design, nib: Nib, words: [Word]) -> Pens? {
  pens_for(card, nib, words.any(word => word.scale is :large))
}

// Whether there's any way at all to write these words in her shape with this nib and its partner.
spec fn works(card: Design, nib: Nib, words: [Word]) -> Bool {
  pens_of(card, nib, words) is some(pens) and any block: Block {
    is_arrangement(card.shape, pens, words, block) and block.word_count() == words.size
  }
}

// The recommended nib is one of hers and works, and no larger nib of hers does.
spec fn is_best_nib(largest: Nib?, card: Design, words: [Word]) -> Bool {
  match largest {
    none => every nib in card.nibs { not works(card, nib, words) }
    some(best) => card.nibs.has(best) and works(card, best, words) and every nib in card.nibs {
      if nib > best { not works(card, nib, words) }
    }
  }
}

// A trial counts just the words that no arrangement could take.
spec fn is_fair(trial: Trial, card: Design, words: [Word]) -> Bool {
  match pens_of(card, trial.nib, words) {
    none => trial.words_over is none
    some(pens) => trial.words_over is some(over)
      and is_most_that_fit(words.size - over, card.shape, pens, words)
  }
}

spec fn are_fair(trials: [Trial], card: Design, words: [Word]) -> Bool {
  trials.size == card.nibs.size
    and every at, trial in trials { trial.nib == card.nibs[at] and is_fair(trial, card, words) }
}

// Whether it's the nib that she chose, or else the recommended one, or else her smallest.
spec fn is_picked(picked: Nib, card: Design, largest: Nib?) -> Bool {
  match (card.chosen_nib else largest) {
    some(nib) => picked == nib
    none => card.nibs.has(picked) and every nib in card.nibs { picked <= nib }
  }
}

pub fn make(card: Design) -> Outcome {
  spec typed = wording.split(card.wording)

  // There's a plan whenever she has some words, a nib and a width for every letter, unless the nib
  // lacks a partner.
  claim (result is :planned(_) | :no_partner(_))
    == (typed.size > 0 and card.nibs.size > 0 and every token in typed {
      every letter in letters_of(token.text) { card.hand.width(letter) is not none }
    })

  claim if result is :no_partner(lack) {
    typed.any(token => token.scale is :large)
      and is_picked(lack.nib, card, lack.largest)
      and partner.of(card, lack.nib) is none
      and lack.needed == partner.least_size(card, lack.nib)
  }

  claim if result is :no_partner(lack) {
    measured = card.hand.measure(typed)
    is_best_nib(lack.largest, card, measured) and are_fair(lack.trials, card, measured)
  }

  // Large lines are written with the ordinary nib's partner.
  claim if result is :planned(made) and typed.any(token => token.scale is :large) {
    partner.of(card, made.layout.pens.nib) == made.layout.pens.partner
  }

  // The layout is of her shape, and has just the words that she typed, with their ties and scales.
  claim if result is :planned(made) {
    made.layout.shape == card.shape
      and made.layout.pens.spacing == card.hand.spacing
      and made.layout.hang_percent == card.hand.hang_percent
      and are_same_words(all_words(made.layout), typed)
  }

  // Each word is as wide as its letters and the gaps between them.
  claim if result is :planned(made) {
    every word in all_words(made.layout) {
      word.width == width_of(letters_of(word.text), card.hand)
    }
  }

  // What may hang is just the punctuation that ends a word, and nothing if that's the whole word.
  claim if result is :planned(made) {
    every word in all_words(made.layout) {
      is_punctuation_width(word.punctuation_width, letters_of(word.text), card.hand)
    }
  }

  // Each letter that she hasn't measured is listed.
  claim if result is :planned(made) {
    every letter: Text {
      made.borrowed.has(letter) == (uses_letter(typed, letter) and not card.hand.widths.has(letter))
    }
  }

  // The recommended nib, and the count of words over for each, are judged by all arrangements.
  claim if result is :planned(made) { is_best_nib(made.largest, card, all_words(made.layout)) }
  claim if result is :planned(made) { are_fair(made.trials, card, all_words(made.layout)) }

  claim if result is :planned(made) { is_picked(made.layout.pens.nib, card, made.largest) }

  // No word overflows that could have been fitted, and none does with the recommended nib.
  claim if result is :planned(made) {
    is_most_that_fit(
      typed.size - made.layout.overflow.size,
      card.shape,
      made.layout.pens,
      all_words(made.layout),
    )
  }

  claim if result is :planned(made) and made.largest == made.layout.pens.nib {
    made.layout.overflow.is_empty()
  }

  tokens = wording.split(card.wording)
  if tokens.is_empty() { return :no_words }
  words = card.hand.measure(tokens) catch missing { return :unmeasured(missing.letters) }
  if card.nibs.is_empty() { return :no_nibs }
  try_nibs(card, words, card.hand.borrowed(tokens))
}

// Two designs that differ only in how much hangs have plans that differ only in their starts.
pub proof fn hanging_changes_only_starts(card: Design, other: Design) {
  require identical(other, Design {
    ..card,
    hand: Hand { ..card.hand, hang_percent: other.hand.hang_percent },
  })

  claim if make(card) returns first and make(other) returns second {
    if first is :planned(made) and second is :planned(remade) {
      Plan { ..remade, layout: made.layout } == made
        and layout.differ_only_in_starts(made.layout, remade.layout)
    } else {
      first == second
    }
  }
}

// Lays the words out for the nib that she chose, or else the largest that works. If none does, it's
// the smallest, to show how much has to be cut.
fn try_nibs(card: Design, words: [Word], take borrowed: List<Text>) -> Outcome {
  require not card.nibs.is_empty()
  proved require are_paragraphs(words)
  claim if result is :no_partner(lack) { is_best_nib(lack.largest, card, words) }
  claim if result is :planned(made) { is_best_nib(made.largest, card, words) }
  claim if result is :planned(made) and made.largest == made.layout.pens.nib {
    made.layout.overflow.is_empty()
  }

  has_large = words.any(word => word.scale is :large)
  trials = trials_of(card, words, has_large)
  largest = largest_working(trials)
  nib = card.chosen_nib else largest else card.nibs.sorted()[0]
  pens = pens_for(card, nib, has_large) else return :no_partner(NoPartner {
    trials,
    largest,
    nib,
    needed: partner.least_size(card, nib),
  })

  laid = layout.lay_out(card.shape, pens, words).hung(card.hand.hang_percent)
  :planned(Plan { trials, largest, layout: laid, borrowed })
}

fn trials_of(card: Design, words: [Word], has_large: Bool) -> List<Trial> {
  proved require are_paragraphs(words), has_large == words.any(word => word.scale is :large)
  claim are_fair(result, card, words)

  var trials = List<Trial>()
  for nib in card.nibs {
    words_over =
      pens_for(card, nib, has_large).map(pens => layout.words_over(card.shape, pens, words))
    trials.push(Trial { nib, words_over })
  }

  trials
}

fn largest_working(trials: [Trial]) -> Nib? {
  claim if result is some(nib) {
    any trial in trials { trial.nib == nib and trial.words_over == 0 }
  }

  claim every trial in trials {
    if trial.words_over == 0 { result is some(nib) and trial.nib <= nib }
  }

  trials.filter(trial => trial.words_over == 0).max_by(trial => trial.nib)?.nib
}
