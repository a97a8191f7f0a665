// Lays the words out in the shape, and says where each line goes.
import ./even
import ./hand { Word }
import ./pen { Pen, length_of }
import ./pour
import ./shape { Shape }
import ./sheet { Block, Sheet, is_inside, is_most_that_fit, is_sound }

// Lengths are tenths of a millimeter, from the top left corner of the shape's box.
pub data Line { words: List<Word>, top: Int, start: Int, length: Int }

pub type Layout {
  pub readonly shape: Shape,
  pub readonly pen: Pen,
  pub readonly lines: List<Line>,
  pub readonly overflow: List<Word>,
}
  // Every line fits the shape at both the top and the bottom of its letters.
  claim every line in @lines { is_inside(@shape, @pen, line.top, line.start, line.length) }
  // Every line is as long as its words need.
  claim every line in @lines { line.length == length_of(line.words, @pen) }
  // No line ends at a tie, and nor does the part that's ruled. No line runs on past a new line.
  claim every line in @lines { is_whole(line.words) }
  // Each line is below the one before, and their letters can't collide.
  claim every at in 1..@lines.size { @lines[at].top >= @lines[at - 1].top + @pen.line_height() }

spec fn is_whole(words: [Word]) -> Bool {
  words.size >= 1
    and words[words.size - 1].joint is not :tie
    and every at in 0..words.size - 1 { words[at].joint is not :new_line }
}

pub spec fn all_words(laid: Layout) -> [Word] {
  laid.lines.flat_map(line => line.words) + laid.overflow
}

// Returns how many words would overflow, which is much quicker than laying them out.
pub fn words_over(shape: Shape, pen: Pen, words: [Word]) -> Size {
  claim is_most_that_fit(words.size - result, shape, pen, words)

  words.size - pour.most_words(Sheet(shape, pen, words))
}

pub fn lay_out(shape: Shape, pen: Pen, words: [Word]) -> Layout {
  // Every word appears once and in order, in a line or else in the overflow.
  claim all_words(result) == words
  claim result.shape == shape and result.pen == pen

  // No word overflows that could have been fitted.
  claim is_most_that_fit(words.size - result.overflow.size, shape, pen, words)

  sheet = Sheet(shape, pen, words)
  word_count = pour.most_words(sheet)
  block = even.centered(sheet, word_count)
    else even.in_place(sheet, pour.nearest_center(sheet, word_count))
  Layout { shape, pen, lines: lines_of(sheet, block), overflow: words[word_count..] }
}

fn lines_of(sheet: Sheet, block: Block) -> List<Line> {
  proved require is_sound(sheet, block)
  claim result.flat_map(line => line.words) == sheet.words[..block.word_count()]
  claim every row, line in result {
    line.top == block.spans[row].top
      and is_inside(sheet.shape, sheet.pen, line.top, line.start, line.length)
      and line.length == length_of(line.words, sheet.pen)
      and is_whole(line.words)
  }

  var lines = List<Line>()
  for span in block.spans {
    length = sheet.length(span.first, span.end)
    lines.push(Line {
      words: sheet.words[span.first..span.end],
      top: span.top,
      start: (sheet.shape.width.units - length) / 2,
      length,
    })
  }

  lines
}

pub fn text_of(words: [Word]) -> Text { words.map(word => word.text).join(" ") }
