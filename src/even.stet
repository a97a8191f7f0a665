// Chooses where a block of lines goes, and which search finds the most even one.
import ./breaks { Candidate, Ruling, best_breaks, height_of }
import ./full_search
import ./mix { Mix }
import ./sheet { Block, Sheet, SpareTenth, is_sound }
import ./wording { Scale }
import ./quick_search

// With both scales, this many words have to get the most even breaks, within a second.
const max_words_in_full_search = 100

// A longer wording is tried in about as many blocks as would hold this many words between them.
const words_to_try = 20_000

// Returns the most even centered block of the first `word_count` words, if they can be centered. It
// has the spare tenth above it only if no other fits.
pub fn centered(sheet: Sheet, word_count: Size) -> Block? {
  require word_count <= sheet.words.size
  claim if result is some(block) { is_sound(sheet, block) and block.word_count() == word_count }

  centered_with(sheet, word_count, :below) else centered_with(sheet, word_count, :above)
}

fn centered_with(sheet: Sheet, word_count: Size, spare: SpareTenth) -> Block? {
  require word_count <= sheet.words.size
  claim if result is some(block) { is_sound(sheet, block) and block.word_count() == word_count }

  mixed = Mix(sheet, word_count)
  if mixed.passages.size > 1 { return centered_mix(sheet, mixed, word_count, spare) }

  var best: Candidate? = none
  for (bound, line_count, top) in promising_line_counts(sheet, word_count, spare) {
    if best is some(rival) and rival.strain <= bound * rival.block.spans.size { break }

    ruling = Ruling(sheet, top, List.filled(line_count, sheet.words[0].scale))
    candidate = best_breaks(sheet, ruling, word_count) else continue
    if best is some(rival) and not candidate.is_more_even_than(rival) { continue }
    best = candidate
  }

  best?.block
}

// A search proposes the scale of each line, and the words are then fitted to those lines as usual.
fn centered_mix(sheet: Sheet, mixed: Mix, word_count: Size, spare: SpareTenth) -> Block? {
  require word_count <= sheet.words.size
  claim if result is some(block) { is_sound(sheet, block) and block.word_count() == word_count }

  proposals: List<List<Scale>> = if word_count <= max_words_in_full_search {
    [try full_search.most_even(sheet, mixed, height => sheet.centered_top(height, spare))]
  } else {
    quick_search.centered(sheet, mixed, spare, words_to_try.ceil_div(word_count))
  }

  var best: Candidate? = none
  for scales in proposals {
    top = sheet.centered_top(height_of(sheet, scales), spare)
      else panic("the search centered these same lines")
    candidate = best_breaks(sheet, Ruling(sheet, top, scales), word_count)
      else panic("the search fitted the words to these same lines")
    if best is some(rival) and not candidate.is_more_even_than(rival) { continue }
    best = candidate
  }

  best?.block
}

// Evens out the lines of a block without moving it.
pub fn in_place(sheet: Sheet, poured: Block) -> Block {
  proved require is_sound(sheet, poured)
  claim is_sound(sheet, result) and result.word_count() == poured.word_count()

  first = poured.spans.first() else return poured
  var scales = poured.spans.map(span => sheet.words[span.first].scale)
  mixed = Mix(sheet, poured.word_count())
  if mixed.passages.size > 1 and poured.word_count() <= max_words_in_full_search {
    height = height_of(sheet, scales)
    scales = full_search.most_even(sheet, mixed, other => if other == height {
      first.top
    } else {
      none
    }) else panic("pouring found one block of this height")
  }

  evened = best_breaks(sheet, Ruling(sheet, first.top, scales), poured.word_count())
  (evened else panic("the words were poured into these same lines")).block
}

// Returns each number of lines that might hold the words, and their top, after a bound that their
// strain per line can't be below, with the lowest bound first. The lines' total length hardly
// depends on where they break, so the best that they could do is to share its difference from the
// ideal equally.
fn promising_line_counts(
  sheet: Sheet,
  word_count: Size,
  spare: SpareTenth,
) -> List<(Int, Size, Int)> {
  var found = List<(Int, Size, Int)>()
  for line_count in 1..=word_count {
    scales = List.filled(line_count, sheet.words[0].scale)
    height = height_of(sheet, scales)
    if height > sheet.shape.height.units { break }

    top = sheet.centered_top(height, spare) else continue
    ruling = Ruling(sheet, top, scales)
    if ruling.most_taken[line_count] < word_count { continue }

    // Rounding each line up adds less than one to its share.
    total = sheet.total_length(0, word_count, line_count)
    share = max(0, (total - ruling.lines.sum(line => line.ideal)).abs() / line_count - 1)
    found.push((share * share, line_count, top))
  }

  found.sorted()
}
