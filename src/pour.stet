// Finds how many of the words a shape can take.
import ./sheet { Block, Sheet }

// Returns the most words that can be fitted, counting from the first.
//
// Filling each line in turn can get stuck where the shape widens, at a long word that a later line
// could have held. But then the same lines also fit lower down, so trying every top misses nothing.
pub fn most_words(sheet: Sheet) -> Size {
  var most: Size = 0
  for top in 0..sheet.shape.height.units {
    most = max(most, pour_from(sheet, top).word_count())
    if most == sheet.words.size { break }
  }

  most
}

// Returns a block with that many words, as near the center as pouring them gets.
pub fn fullest_block(sheet: Sheet) -> Block {
  var best = Block { top: 0, breaks: [0] }
  for top in 0..sheet.shape.height.units {
    block = pour_from(sheet, top)
    if rank(sheet, block) > rank(sheet, best) { best = block }
  }

  best
}

fn rank(sheet: Sheet, block: Block) -> (Size, Int) {
  off_center = (2 * block.top - sheet.spare_height(block.line_count())).abs()
  (block.word_count(), -off_center)
}

// Fills one line after another, until one can take nothing.
fn pour_from(sheet: Sheet, top: Int) -> Block {
  var breaks: List<Size> = [0], first: Size = 0, line_top = top
  while sheet.has_line_at(line_top) {
    var end = sheet.reach(first, sheet.room(line_top))
    while end > first and not sheet.can_end_at(end) { end -= 1 }
    if end == first { break }

    breaks.push(end)
    first = end
    line_top += sheet.pen.pitch()
  }

  Block { top, breaks }
}
