// Says which words a line can hold, for one shape and its pens. Lengths are tenths of a millimeter.
import ./hand { Word, are_paragraphs }
import ./pen { Pen, Pens, length_of }
import ./shape { Shape, has_point }
import ./wording { Scale }

pub type Sheet {
  pub readonly shape: Shape,
  pub readonly pens: Pens,
  pub readonly words: List<Word>,
  // Where each word would start, and the last one end, on one endless line.
  offsets: List<Int>,
  // These are kept for speed. Each word's pitch is that of a line which ends with it.
  ordinary_height: Int,
  large_height: Int,
  pitches: List<Int>,
}
  claim are_paragraphs(@words)
  claim @ordinary_height == @pens.pen(:ordinary).line_height()
  claim @large_height == @pens.pen(:large).line_height()
  claim @pitches.size == @words.size
    and every at, pitch in @pitches { pitch == pitch_at(@pens, @words, at + 1) }
  claim @offsets.size == @words.size + 1
  claim every at, offset in @offsets {
    offset == @words[..at].sum(word => word.width + @pens.spacing.word_gap.units)
  }

// A line at `top`, with the words from `first` up to `end`.
pub data Span { top: Int, first: Size, end: Size }
pub data Block { spans: List<Span> }

pub fn Block.word_count(self) -> Size { @spans.last()?.end else 0 }

// Whether both ends of a line are in the shape, at both the top and the bottom of its letters.
pub spec fn is_inside(outline: Shape, writer: Pen, top: Int, start: Int, length: Int) -> Bool {
  bottom = top + writer.line_height()
  has_point(outline, start, top)
    and has_point(outline, start + length, top)
    and has_point(outline, start, bottom)
    and has_point(outline, start + length, bottom)
}

// Whether a line of this length is in the shape when it's centered from side to side.
pub spec fn takes_length(outline: Shape, writer: Pen, top: Int, length: Int) -> Bool {
  is_inside(outline, writer, top, (outline.width.units - length) / 2, length)
}

// Whether `room` is the length of the longest line that fits at `top`.
pub spec fn has_room(sheet: Sheet, scale: Scale, top: Int, room: Int) -> Bool {
  every length: Int {
    if length >= 0 {
      takes_length(sheet.shape, sheet.pens.pen(scale), top, length) == (length <= room)
    }
  }
}

// Whether the words from `first` up to `end` can be the line at `top`.
pub spec fn is_line(
  outline: Shape,
  pens: Pens,
  words: [Word],
  top: Int,
  first: Int,
  end: Int,
) -> Bool {
  if not 0 <= first < end <= words.size { return false }
  writer = pens.pen(words[first].scale)
  takes_length(outline, writer, top, length_of(words[first..end], writer))
    and words[end - 1].joint is not :tie
    and every at in first..end - 1 { words[at].joint is not :new_line }
}

// Whether the block is a way to write these words in the shape, or some of them from the first.
pub spec fn is_arrangement(outline: Shape, pens: Pens, words: [Word], block: Block) -> Bool {
  every row, span in block.spans {
    is_line(outline, pens, words, span.top, span.first, span.end)
      and if row == 0 { span.first == 0 } else { is_next(pens, words, block.spans[row - 1], span) }
  }
}

// Whether one line carries on from another, with just her gap between them.
spec fn is_next(pens: Pens, words: [Word], upper: Span, lower: Span) -> Bool {
  lower.first == upper.end and lower.top == upper.top + pitch_at(pens, words, upper.end)
}

// From the top of the line that ends before this word to the top of the one that starts with it.
pub spec fn pitch_at(pens: Pens, words: [Word], end: Int) -> Int {
  claim result >= 1

  pens.pitch(scale_at(words, end - 1), scale_at(words, end))
}

pub spec fn scale_at(words: [Word], at: Int) -> Scale { words.get(at)?.scale else :ordinary }

// Whether some arrangement takes `count` words, and no other takes more, whatever its height and
// its breaks. This is what a layout is judged by, so it doesn't depend on how the program searches.
pub spec fn is_most_that_fit(count: Int, outline: Shape, pens: Pens, words: [Word]) -> Bool {
  (any block: Block {
    is_arrangement(outline, pens, words, block) and block.word_count() == count
  })
    and every block: Block {
      if is_arrangement(outline, pens, words, block) { block.word_count() <= count }
    }
}

pub spec fn can_hold(sheet: Sheet, top: Int, first: Int, end: Int) -> Bool {
  is_line(sheet.shape, sheet.pens, sheet.words, top, first, end)
}

pub spec fn is_sound(sheet: Sheet, block: Block) -> Bool {
  is_arrangement(sheet.shape, sheet.pens, sheet.words, block)
}

// No line mixes the two nibs, since none runs past a new line.
pub proof fn has_one_scale(sheet: Sheet, top: Int, first: Int, end: Int) {
  require can_hold(sheet, top, first, end)
  claim every at in first..end { sheet.words[at].scale == sheet.words[first].scale }
}

pub fn Sheet.new(shape: Shape, pens: Pens, words: [Word]) -> Sheet {
  proved require are_paragraphs(words)
  claim result.shape == shape and result.pens == pens and result.words == words

  var offsets: List<Int> = [0]
  for at, word in words {
    offsets.push(offsets[at] + word.width + pens.spacing.word_gap.units)
  }

  ordinary_height = pens.pen(:ordinary).line_height()
  large_height = pens.pen(:large).line_height()
  pitches = List.filled_by(
    words.size,
    at => pens.pitch(words[at].scale, words.get(at + 1)?.scale else :ordinary),
  )
  Sheet { shape, pens, words, offsets, ordinary_height, large_height, pitches }
}

pub fn Sheet.pen_at(self, word: Size) -> Pen { @pens.pen(@words[word].scale) }

// Returns how far the next line is below the one that ends before this word.
pub fn Sheet.pitch(self, end: Size) -> Int {
  require 1 <= end <= @words.size
  claim result == pitch_at(@pens, @words, end)

  @pitches[end - 1]
}

pub fn Sheet.length(self, first: Size, end: Size) -> Int {
  require first < end <= @words.size
  claim result == length_of(@words[first..end], @pen_at(first))
  claim result >= 0

  @pen_at(first).tenths(@offsets[end] - @offsets[first] - @pens.spacing.word_gap.units)
}

// Returns the length of some words of one scale on this many lines, before each is rounded up.
pub fn Sheet.total_length(self, first: Size, end: Size, line_count: Size) -> Int {
  spaces_saved = line_count * @pens.spacing.word_gap.units
  @pen_at(first).tenths(@offsets[end] - @offsets[first] - spaces_saved)
}

pub fn Sheet.line_height(self, scale: Scale) -> Int {
  claim result == @pens.pen(scale).line_height()

  if scale is :large { @large_height } else { @ordinary_height }
}

pub fn Sheet.has_line_at(self, scale: Scale, top: Int) -> Bool {
  0 <= top <= @shape.height.units - @line_height(scale)
}

// Returns the longest line that fits at both the top and the bottom of its letters.
pub fn Sheet.room(self, scale: Scale, top: Int) -> Int {
  require @has_line_at(scale, top)
  claim has_room(self, scale, top, result)

  @shape.width.units - 2 * @shape.greater_inset(top, top + @line_height(scale))
}

// Which side of a centered block has more space, if the two can't be equal.
pub type SpareTenth = below | above

// Equal spaces count as `:below`, so that no block is tried twice.
pub fn Sheet.centered_top(self, height: Int, spare: SpareTenth) -> Int? {
  space = @shape.height.units - height
  match spare {
    :below => space / 2
    :above => if space % 2 == 0 { none } else { space / 2 + 1 }
  }
}

pub fn Sheet.can_end_at(self, end: Size) -> Bool {
  require 1 <= end <= @words.size

  @words[end - 1].joint is not :tie
}

// Returns the end of the longest run from `first` that's within `room` and doesn't pass a new line.
// It may be at a tie.
pub fn Sheet.reach(self, first: Size, room: Int) -> Size {
  require first <= @words.size
  claim first <= result <= @words.size
  claim every end in first + 1..=result {
    0 <= length_of(@words[first..end], @pen_at(first)) <= room
  }

  claim every at in first..result - 1 { @words[at].joint is not :new_line }
  claim result == @words.size
    or length_of(@words[first..result + 1], @pen_at(first)) > room
    or (result > first and @words[result - 1].joint is :new_line)

  var end = first
  while end < @words.size and @length(first, end + 1) <= room {
    end += 1
    if @words[end - 1].joint is :new_line { break }
  }

  end
}
