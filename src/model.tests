// A slow, plain account of the spec, for tests to compare with. It calls none of the program's
// functions, and tries every way to break the words at every height.
import random
import ./hand { Spacing, Word }
import ./pen { Pen }
import ./shape { Outline, Shape }
import ./wording { Joint }

// A card that's small enough to search in full. Its sides are in tenths of a millimeter, and its
// other sizes in hundredths.
pub data Case {
  outline: Outline,
  width: Int,
  height: Int,
  nib: Int,
  ascender: Int,
  line_gap: Int,
  words: List<Word>,
}

// Draws each size evenly, since generated values would mostly be too small to hold two lines.
pub fn Case.draw(seed: u64) -> Case {
  var rng = random.new(seed)
  joints: [Joint] = [:space, :space, :space, :space, :tie, :new_line]
  words = List.filled_by(rng.below(8), at => {
    Word { text: "w{at}", joint: joints[rng.below(joints.size)], width: 50 + rng.below(3000) }
  })

  Case {
    outline: Outline.all[rng.below(3)],
    width: 10 + rng.below(110),
    height: 10 + rng.below(110),
    nib: 5 + rng.below(12),
    ascender: rng.below(400),
    line_gap: rng.below(200),
    words,
  }
}

pub fn Case.shape(self) -> Shape {
  Shape {
    outline: @outline,
    width: shape.Millimeters.units(@width),
    height: shape.Millimeters.units(@height),
  }
}

pub fn Case.pen(self) -> Pen {
  spacing = Spacing {
    ascender: hand.NibWidths.units(@ascender),
    descender: 2,
    line_gap: hand.NibWidths.units(@line_gap),
  }

  Pen { nib: pen.NibSize.units(@nib), spacing }
}

fn Case.tenths(self, hundredths: Int) -> Int { (hundredths * @nib + 999) / 1000 }

pub fn Case.line_height(self) -> Int { @tenths(@ascender) + @tenths(500) + @tenths(200) }
pub fn Case.pitch(self) -> Int { @line_height() + @tenths(@line_gap) }

pub fn Case.length(self, words: [Word]) -> Int {
  @tenths(words.sum(word => word.width) + 300 * (words.size - 1))
}

// This uses floats and radii, to be unlike the program. The allowance is far below the least
// distance by which a point of such a small grid can miss the outline.
fn Case.has_point(self, x: Int, y: Int) -> Bool {
  if not (0 <= x <= @width and 0 <= y <= @height) { return false }
  (half_width, half_height) = (F64(@width) / 2.0, F64(@height) / 2.0)
  across = (F64(x) - half_width) / half_width
  down = (F64(y) - half_height) / half_height
  rise = min(half_width, F64(@height))
  reach = match @outline {
    :oval => across * across + down * down
    :diamond => across.abs() + down.abs()
    :arch => if F64(y) >= rise { 0.0 } else { across * across + (1.0 - F64(y) / rise).powi(2) }
  }

  reach <= 1.0 + 1e-12
}

pub fn Case.has_box(self, top: Int, start: Int, length: Int) -> Bool {
  [start, start + length].all(x => @has_point(x, top) and @has_point(x, top + @line_height()))
}

// The longest line that fits at each top, or -1.
pub fn Case.rooms(self) -> List<Int> {
  List.filled_by(@height + 1, top => {
    for start in 0..=@width / 2 {
      if @has_box(top, start, @width - 2 * start) { return @width - 2 * start }
    }

    -1
  })
}

pub fn is_whole_line(words: [Word]) -> Bool {
  [.., last] = words else return false
  last.joint != :tie and words[..words.size - 1].all(word => word.joint != :new_line)
}

// Returns the lengths of the lines, for each way to break these words that respects their joints.
pub fn Case.breakings(self, words: [Word]) -> List<List<Int>> {
  if words.is_empty() { return [[]] }
  var found = List<List<Int>>()
  for end in 1..=words.size {
    if not is_whole_line(words[..end]) { continue }
    for rest in @breakings(words[end..]) { found.push([@length(words[..end])] + rest) }
  }

  found
}

pub fn Case.fits(self, rooms: [Int], lengths: [Int], top: Int) -> Bool {
  for row, length in lengths {
    if not (rooms.get(top + row * @pitch()) is some(room) and length <= room) { return false }
  }

  true
}

pub fn Case.most_words(self) -> Size {
  (words, rooms) = (@words, @rooms())
  for count in reverse 1..=words.size {
    for lengths in @breakings(words[..count]) {
      for top in 0..=@height {
        if @fits(rooms, lengths, top) { return count }
      }
    }
  }

  0
}

pub fn Case.spare_height(self, line_count: Int) -> Int {
  @height - line_count * @line_height() - (line_count - 1) * (@pitch() - @line_height())
}

// The mean square of how far each line is from the width of a shrunken copy of the shape.
pub fn Case.unevenness(self, lengths: [Int]) -> F64 {
  var total = 0
  for row, length in lengths {
    y = (2 * row + 1) * @height / (2 * lengths.size)
    var full_size = -1
    for x in 0..=@width {
      if @has_point(x, y) { full_size += 1 }
    }

    total += (length - full_size * lengths.size * @pitch() / @height).pow(2)
  }

  F64(total) / F64(lengths.size)
}
