// Says which words a line can hold, for one shape and one pen. Lengths are tenths of a millimeter.
import ./hand { Word }
import ./pen { Pen, length_of }
import ./shape { Shape, has_point }

pub type Sheet {
  pub readonly shape: Shape,
  pub readonly pen: Pen,
  pub readonly words: List<Word>,
  // Where each word would start, and the last one end, on one endless line.
  offsets: List<Int>,
}
  claim @offsets.size == @words.size + 1
  claim every at, offset in @offsets {
    offset == @words[..at].sum(word => word.width + @pen.spacing.word_gap.units)
  }

// A line at `top`, with the words from `first` up to `end`.
pub data Span { top: Int, first: Size, end: Size }
pub data Block { spans: List<Span> }

pub fn Block.word_count(self) -> Size { @spans.last()?.end else 0 }

// Whether both ends of a line are in the shape, at both the top and the bottom of its letters.
pub spec fn is_inside(outline: Shape, writer: Pen, top: Int, start: Int, length: Int) -> Bool {
  bottom = top + writer.line_height()
  has_point(outline, start, top)
    and has_point(outline, start + length, top)
    and has_point(outline, start, bottom)
    and has_point(outline, start + length, bottom)
}

// Whether a line of this length is in the shape when it's centered from side to side.
pub spec fn takes_length(outline: Shape, writer: Pen, top: Int, length: Int) -> Bool {
  is_inside(outline, writer, top, (outline.width.units - length) / 2, length)
}

// Whether `room` is the length of the longest line that fits at `top`.
pub spec fn has_room(sheet: Sheet, top: Int, room: Int) -> Bool {
  every length: Int {
    if length >= 0 {
      takes_length(sheet.shape, sheet.pen, top, length) == (length <= room)
    }
  }
}

// Whether the words from `first` up to `end` can be the line at `top`.
pub spec fn is_line(
  outline: Shape,
  writer: Pen,
  words: [Word],
  top: Int,
  first: Int,
  end: Int,
) -> Bool {
  0 <= first < end <= words.size
    and takes_length(outline, writer, top, length_of(words[first..end], writer))
    and words[end - 1].joint is not :tie
    and every at in first..end - 1 { words[at].joint is not :new_line }
}

// Whether the block is a way to write these words in the shape, or some of them from the first.
pub spec fn is_arrangement(outline: Shape, writer: Pen, words: [Word], block: Block) -> Bool {
  every row, span in block.spans {
    is_line(outline, writer, words, span.top, span.first, span.end)
      and if row == 0 { span.first == 0 } else { is_next(writer, block.spans[row - 1], span) }
  }
}

// Whether one line carries on from another, with just her gap between them.
spec fn is_next(writer: Pen, upper: Span, lower: Span) -> Bool {
  lower.first == upper.end and lower.top == upper.top + writer.pitch()
}

// Whether some arrangement takes `count` words, and no other takes more, whatever its height and
// its breaks. This is what a layout is judged by, so it doesn't depend on how the program searches.
pub spec fn is_most_that_fit(count: Int, outline: Shape, writer: Pen, words: [Word]) -> Bool {
  (any block: Block {
    is_arrangement(outline, writer, words, block) and block.word_count() == count
  })
    and every block: Block {
      if is_arrangement(outline, writer, words, block) { block.word_count() <= count }
    }
}

pub spec fn can_hold(sheet: Sheet, top: Int, first: Int, end: Int) -> Bool {
  is_line(sheet.shape, sheet.pen, sheet.words, top, first, end)
}

pub spec fn is_sound(sheet: Sheet, block: Block) -> Bool {
  is_arrangement(sheet.shape, sheet.pen, sheet.words, block)
}

pub fn Sheet.new(shape: Shape, pen: Pen, words: [Word]) -> Sheet {
  claim result.shape == shape and result.pen == pen and result.words == words

  var offsets: List<Int> = [0]
  for at, word in words {
    offsets.push(offsets[at] + word.width + pen.spacing.word_gap.units)
  }

  Sheet { shape, pen, words, offsets }
}

pub fn Sheet.length(self, first: Size, end: Size) -> Int {
  require first <= end <= @words.size
  claim result == length_of(@words[first..end], @pen)
  claim if first < end { result >= 0 }

  @pen.tenths(@offsets[end] - @offsets[first] - @pen.spacing.word_gap.units)
}

// Returns the length of this many lines together, before each is rounded up.
pub fn Sheet.total_length(self, word_count: Size, line_count: Size) -> Int {
  @pen.tenths(@offsets[word_count] - line_count * @pen.spacing.word_gap.units)
}

pub fn Sheet.has_line_at(self, top: Int) -> Bool {
  0 <= top <= @shape.height.units - @pen.line_height()
}

// Returns the longest line that fits at both the top and the bottom of its letters.
pub fn Sheet.room(self, top: Int) -> Int {
  require @has_line_at(top)
  claim has_room(self, top, result)

  @shape.width.units - 2 * max(@shape.inset(top), @shape.inset(top + @pen.line_height()))
}

// Returns the height that this many lines leave, above and below them together.
pub fn Sheet.spare_height(self, line_count: Size) -> Int {
  @shape.height.units - (line_count - 1) * @pen.pitch() - @pen.line_height()
}

pub fn Sheet.can_end_at(self, end: Size) -> Bool {
  require 1 <= end <= @words.size

  @words[end - 1].joint is not :tie
}

// Returns the end of the longest run from `first` that's within `room` and doesn't pass a new line.
// It may be at a tie.
pub fn Sheet.reach(self, first: Size, room: Int) -> Size {
  require first <= @words.size
  claim first <= result <= @words.size
  claim every end in first + 1..=result { 0 <= length_of(@words[first..end], @pen) <= room }
  claim every at in first..result - 1 { @words[at].joint is not :new_line }
  claim result == @words.size
    or length_of(@words[first..result + 1], @pen) > room
    or (result > first and @words[result - 1].joint is :new_line)

  var end = first
  while end < @words.size and @length(first, end + 1) <= room {
    end += 1
    if @words[end - 1].joint is :new_line { break }
  }

  end
}
