// Lays the words out in the shape, and says where each line goes.
import ./even
import ./hand { Share, Word, are_paragraphs }
import ./hang
import ./pen { Pens, length_of }
import ./pour
import ./shape { Shape }
import ./sheet { Block, Sheet, has_one_scale, is_inside, is_most_that_fit, is_sound, takes_length }
import ./wording { Scale }

// Lengths are tenths of a millimeter, from the top left corner of the shape's box.
pub data Line { words: List<Word>, scale: Scale, top: Int, start: Int, length: Int }

pub type Layout {
  pub readonly shape: Shape,
  pub readonly pens: Pens,
  pub readonly hang_percent: Share = 0,
  pub readonly lines: List<Line>,
  pub readonly overflow: List<Word>,
}
  // Every word is on a line of its own scale, and so no line mixes the two nibs.
  claim every line in @lines {
    every word in line.words { word.scale == line.scale }
  }
  // Every line fits the shape at both the top and the bottom of its own letters.
  claim every line in @lines {
    is_inside(@shape, @pens.pen(line.scale), line.top, line.start, line.length)
  }
  // Every line is as long as its words need.
  claim every line in @lines { line.length == length_of(line.words, @pens.pen(line.scale)) }
  // No line ends at a tie, and nor does the part that's ruled. No line runs on past a new line.
  claim every line in @lines { is_whole(line.words) }
  // Each line is below the one before, and their letters can't collide.
  claim every at in 1..@lines.size {
    @lines[at].top >= @lines[at - 1].top + @pens.pen(@lines[at - 1].scale).line_height()
  }
  claim is_one_block(@lines, @pens)
  // Every line is centered, and then moved right as far as its punctuation and the outline allow.
  claim every line in @lines { is_placed(line, @shape, @pens, @hang_percent) }

spec fn is_placed(line: Line, shape: Shape, pens: Pens, share: Share) -> Bool {
  line.words.last() is some(last)
    and hang.is_hung(shape, pens.pen(line.scale), line.top, line.start, line.length, last, share)
}

// With nothing to hang, a line's two margins are equal, or the right one has the odd tenth.
pub proof fn is_centered_otherwise(laid: Layout, line: Line) {
  require laid.lines.has(line)
  require laid.hang_percent == 0 or line.words.last()?.punctuation_width == 0
  claim 0 <= laid.shape.width.units - line.length - 2 * line.start <= 1
}

// Whether the gap between each two lines is hers, in the larger of their nibs.
spec fn is_one_block(lines: [Line], pens: Pens) -> Bool {
  every at in 1..lines.size {
    lines[at].top == lines[at - 1].top + pens.pitch(lines[at - 1].scale, lines[at].scale)
  }
}

spec fn is_whole(words: [Word]) -> Bool {
  words.size >= 1
    and words[words.size - 1].joint is not :tie
    and every at in 0..words.size - 1 { words[at].joint is not :new_line }
}

pub spec fn all_words(laid: Layout) -> [Word] {
  laid.lines.flat_map(line => line.words) + laid.overflow
}

pub fn Layout.has_large_paragraph(self) -> Bool {
  @lines.any(line => line.scale is :large) or @overflow.any(word => word.scale is :large)
}

// Returns how many words would overflow, which is much quicker than laying them out.
pub fn words_over(shape: Shape, pens: Pens, words: [Word]) -> Size {
  proved require are_paragraphs(words)
  claim is_most_that_fit(words.size - result, shape, pens, words)

  words.size - pour.most_words(Sheet(shape, pens, words))
}

pub fn lay_out(shape: Shape, pens: Pens, words: [Word]) -> Layout {
  proved require are_paragraphs(words)

  // Every word appears once and in order, in a line or else in the overflow.
  claim all_words(result) == words
  claim result.shape == shape and result.pens == pens

  // No word overflows that could have been fitted.
  claim is_most_that_fit(words.size - result.overflow.size, shape, pens, words)

  sheet = Sheet(shape, pens, words)
  word_count = pour.most_words(sheet)
  block = even.centered(sheet, word_count)
    else even.in_place(sheet, pour.nearest_center(sheet, word_count))
  Layout { shape, pens, lines: lines_of(sheet, block), overflow: words[word_count..] }
}

fn lines_of(sheet: Sheet, block: Block) -> List<Line> {
  proved require is_sound(sheet, block)
  claim result.flat_map(line => line.words) == sheet.words[..block.word_count()]
  claim every row, line in result {
    line.top == block.spans[row].top
      and line.scale == sheet.words[block.spans[row].first].scale
      and line.scale == sheet.words[block.spans[row].end - 1].scale
      and (every word in line.words { word.scale == line.scale })
      and is_inside(sheet.shape, sheet.pens.pen(line.scale), line.top, line.start, line.length)
      and line.length == length_of(line.words, sheet.pens.pen(line.scale))
      and is_whole(line.words)
      and is_placed(line, sheet.shape, sheet.pens, 0)
  }

  // `lay_out` needs this for the claims of `Layout`, including that no two lines overlap.
  claim is_one_block(result, sheet.pens)

  var lines = List<Line>()
  for span in block.spans {
    proof has_one_scale(sheet, span.top, span.first, span.end)
    length = sheet.length(span.first, span.end)
    lines.push(Line {
      words: sheet.words[span.first..span.end],
      scale: sheet.words[span.first].scale,
      top: span.top,
      start: sheet.shape.centered_start(length),
      length,
    })
  }

  lines
}

spec fn without_start(line: Line) -> Line { Line { ..line, start: 0 } }

pub spec fn differ_only_in_starts(one: Layout, other: Layout) -> Bool {
  one.shape == other.shape
    and one.pens == other.pens
    and one.overflow == other.overflow
    and one.lines.map(without_start) == other.lines.map(without_start)
}

// Returns the same lines, with this share of their last punctuation hanging.
pub fn Layout.hung(self, share: Share) -> Layout {
  claim result.hang_percent == share and differ_only_in_starts(self, result)
  claim all_words(result) == all_words(self)

  lines = @lines.map(line => hung_line(line, @shape, @pens, share))
  Layout { ..self, hang_percent: share, lines }
}

fn hung_line(line: Line, shape: Shape, pens: Pens, share: Share) -> Line {
  proved require line.length >= 0, takes_length(shape, pens.pen(line.scale), line.top, line.length)

  last = line.words[line.words.size - 1]
  start = hang.line_start(shape, pens.pen(line.scale), line.top, line.length, last, share)
  Line { ..line, start }
}

pub fn text_of(words: [Word]) -> Text { words.map(word => word.text).join(" ") }
