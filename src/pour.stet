// Finds how many of the words a shape can take.
import ./sheet { Block, Sheet, is_sound }

// Returns the most words that can be fitted, counting from the first.
//
// Filling each line in turn can get stuck where the shape widens, at a long word that a later line
// could have held. But then the same lines also fit lower down, so trying every top misses nothing.
pub fn most_words(sheet: Sheet) -> Size {
  claim result <= sheet.words.size

  var most: Size = 0
  for top in 0..sheet.shape.height.units {
    most = max(most, pour_from(sheet, top).word_count())
    if most == sheet.words.size { break }
  }

  most
}

// Returns a block with that many words, as near the center as pouring them gets.
pub fn nearest_center(sheet: Sheet, word_count: Size) -> Block {
  claim is_sound(sheet, result) and result.word_count() == word_count

  var best: Block? = none
  for top in 0..sheet.shape.height.units {
    block = pour_from(sheet, top)
    if block.word_count() != word_count { continue }
    if best is some(rival) and off_center(sheet, rival) <= off_center(sheet, block) { continue }
    best = block
  }

  best else panic("the count came from pouring at one of these tops")
}

fn off_center(sheet: Sheet, block: Block) -> Int {
  (2 * block.top - sheet.spare_height(block.line_count())).abs()
}

// Fills one line after another, until one can take nothing.
fn pour_from(sheet: Sheet, top: Int) -> Block {
  claim is_sound(sheet, result)

  var breaks: List<Size> = [0], first: Size = 0, line_top = top
  while sheet.has_line_at(line_top) {
    invariant breaks.size >= 1 and first == breaks[breaks.size - 1]
    invariant line_top == top + (breaks.size - 1) * sheet.pen.pitch()

    var end = sheet.reach(first, sheet.room(line_top))
    while end > first and not sheet.can_end_at(end) { end -= 1 }
    if end == first { break }

    breaks.push(end)
    first = end
    line_top += sheet.pen.pitch()
  }

  Block { top, breaks }
}
