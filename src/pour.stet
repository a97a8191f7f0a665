// Finds how many of the words a shape can take.
part proofs/pour

import ./hand { Word }
import ./pen { Pen, length_of }
import ./shape
import ./sheet {
  Block, Sheet, Span, can_hold, has_one_scale, is_most_that_fit, is_sound, pitch_at, scale_at,
  takes_length,
}
import ./wording { Scale }

// Returns the most words that can be fitted, counting from the first.
//
// Filling each line in turn can get stuck where the shape widens, at a long word that a later line
// could have held. But then the same lines also fit lower down, so trying every top, as far as the
// widest part, misses nothing.
pub fn most_words(sheet: Sheet) -> Size {
  claim result <= sheet.words.size
  claim is_most_that_fit(result, sheet.shape, sheet.pens, sheet.words)

  var most: Size = 0
  spec var best = Block { spans: [] }
  for top in 0..sheet.shape.widest_at() + 1 {
    invariant is_sound(sheet, best) and best.word_count() == most

    // This is all that the proof after the loop needs to know of the search.
    invariant every tried in 0..top { poured(sheet, tried, 0) <= most }

    block = pour_from(sheet, top)
    spec best = if block.word_count() > most { block } else { best }
    most = max(most, block.word_count())
    if most == sheet.words.size { return most }
  }

  prove every block: Block {
    if is_sound(sheet, block) { block.word_count() <= most }
  } by {
    if block.spans.first() is some(span) {
      pouring_keeps_up(sheet, block, 0)
      space_gains_nothing(sheet, most, span.top)
    }
  }

  most
}

// Returns a block with that many words, as near the center as pouring them gets.
pub fn nearest_center(sheet: Sheet, word_count: Size) -> Block {
  claim is_sound(sheet, result) and result.word_count() == word_count

  var best: Block? = none
  for top in 0..sheet.shape.height.units {
    block = pour_from(sheet, top)
    if block.word_count() != word_count { continue }
    if best is some(rival) and off_center(sheet, rival) <= off_center(sheet, block) { continue }
    best = block
  }

  best else panic("the count came from pouring at one of these tops")
}

fn off_center(sheet: Sheet, block: Block) -> Int {
  first = block.spans.first() else return 0
  last = block.spans[block.spans.size - 1]
  sheet.shape.lean(first.top, last.top + sheet.pen_at(last.first).line_height()).abs()
}

// Fills one line after another, until one can take nothing.
fn pour_from(sheet: Sheet, top: Int) -> Block {
  claim is_sound(sheet, result)
  claim result.word_count() == poured(sheet, top, 0)

  var spans = List<Span>(), first: Size = 0, line_top = top
  while first < sheet.words.size {
    invariant is_sound(sheet, Block { spans }) and first == Block { spans }.word_count()
    invariant if spans.last() is some(last) { line_top == last.top + sheet.pitch(first) }
    invariant poured(sheet, line_top, first) == poured(sheet, top, 0)

    end = fill_line(sheet, line_top, first)
    if end == first { break }

    spans.push(Span { top: line_top, first, end })
    first = end
    line_top += sheet.pitch(end)
  }

  Block { spans }
}

// Returns the end of the longest line that can start with this word, or `first` if there's none.
pub fn fill_line(sheet: Sheet, top: Int, first: Size) -> Size {
  require first < sheet.words.size
  claim result == line_end(sheet, top, first)

  scale = sheet.words[first].scale
  if not sheet.has_line_at(scale, top) { return first }

  var end = sheet.reach(first, sheet.room(scale, top))
  prove every later in end + 1..=sheet.words.size { not can_hold(sheet, top, first, later) } by {
    more_words_are_longer(sheet.words, sheet.pens.pen(scale), first, end + 1, later)
  }

  while end > first and not sheet.can_end_at(end) { end -= 1 }
  end
}
