// Chooses where a block of lines goes, and which search finds the most even one.
import ./breaks { Candidate, Ruling, best_breaks, height_of }
import ./full_search
import ./mix { Mix, Proposal }
import ./one_scale_search
import ./quick_search
import ./sheet { Block, Sheet, SpareTenth, is_sound }

// With both scales, this many words have to get the most even breaks, within a second.
const max_words_in_full_search = 100

// A longer wording is tried in about as many blocks as would hold this many words between them.
const words_to_try = 20_000

type Search = one_scale | full | quick

fn search_for(mixed: Mix) -> Search {
  if mixed.passages.size <= 1 { return :one_scale }
  if mixed.word_count() <= max_words_in_full_search { :full } else { :quick }
}

fn centered_proposals(sheet: Sheet, mixed: Mix, spare: SpareTenth) -> List<Proposal> {
  match search_for(mixed) {
    :one_scale => one_scale_search.centered(sheet, mixed.word_count(), spare)
    :full => {
      best = full_search.most_even(sheet, mixed, height => sheet.centered_top(height, spare))
      [best else return []]
    }
    :quick => quick_search.centered(sheet, mixed, spare, words_to_try.ceil_div(mixed.word_count()))
  }
}

// Returns the most even centered block of the first `word_count` words, if they can be centered. It
// has the spare tenth above it only if no other fits.
pub fn centered(sheet: Sheet, word_count: Size) -> Block? {
  require word_count <= sheet.words.size
  claim if result is some(block) { is_sound(sheet, block) and block.word_count() == word_count }

  centered_with(sheet, word_count, :below) else centered_with(sheet, word_count, :above)
}

// A search proposes where the lines go, and the words are then fitted to those lines.
fn centered_with(sheet: Sheet, word_count: Size, spare: SpareTenth) -> Block? {
  require word_count <= sheet.words.size
  claim if result is some(block) { is_sound(sheet, block) and block.word_count() == word_count }

  mixed = Mix(sheet, word_count)
  var best: Candidate? = none
  for proposal in centered_proposals(sheet, mixed, spare) {
    if best is some(rival) and rival.strain <= proposal.least_strain * rival.block.spans.size {
      break
    }

    ruling = Ruling(sheet, proposal.top, mixed.scales(proposal.line_counts))
    candidate = best_breaks(sheet, ruling, word_count) else {
      if search_for(mixed) is :one_scale { continue }
      panic("the other searches fit the words to the lines that they propose")
    }

    if best is some(rival) and not candidate.is_more_even_than(rival) { continue }
    best = candidate
  }

  best?.block
}

// Evens out the lines of a block without moving it.
pub fn in_place(sheet: Sheet, poured: Block) -> Block {
  proved require is_sound(sheet, poured)
  claim is_sound(sheet, result) and result.word_count() == poured.word_count()

  first = poured.spans.first() else return poured
  var scales = poured.spans.map(span => sheet.words[span.first].scale)
  mixed = Mix(sheet, poured.word_count())

  // Only the full search can share the same height among the passages in another way.
  if search_for(mixed) is :full {
    height = height_of(sheet, scales)
    best =
      full_search.most_even(sheet, mixed, other => if other == height { first.top } else { none })
    scales = mixed.scales((best else panic("pouring found one block of this height")).line_counts)
  }

  evened = best_breaks(sheet, Ruling(sheet, first.top, scales), poured.word_count())
  (evened else panic("the words were poured into these same lines")).block
}
