// A slow, plain account of the spec, for tests to compare with. It calls none of the program's
// functions, and tries every line at every height.
import random
import ./hand { Spacing, Word }
import ./pen { Pens }
import ./shape { Outline, Shape }
import ./wording { Joint }

// A card, a nib and some words. Its sides are in tenths of a millimeter, and its other sizes in
// hundredths.
pub data Case {
  outline: Outline,
  width: Int,
  height: Int,
  nib: Int,
  ascender: Int,
  x_height: Int,
  descender: Int,
  line_gap: Int,
  word_gap: Int,
  hang_percent: Int = 0,
  words: List<Word>,
}

// Returns a card that's small enough to list every way to break its words. Each size is drawn
// evenly, since generated values would mostly be too small to hold two lines.
pub fn Case.draw(seed: u64) -> Case {
  var rng = random.new(seed)
  words = List.filled_by(rng.below(8), at => draw_word(edit rng, at))
  Case {
    outline: Outline.all[rng.below(3)],
    width: 10 + rng.below(110),
    height: 10 + rng.below(110),
    nib: 5 + rng.below(12),
    ascender: rng.below(400),
    x_height: 1 + rng.below(800),
    descender: rng.below(400),
    line_gap: rng.below(200),
    word_gap: 1 + rng.below(600),
    words,
  }
}

// Returns a card of a real size, with up to 60 words.
pub fn Case.draw_large(seed: u64) -> Case {
  var rng = random.stream(seed, 1)
  Case {
    ..Case.draw(seed),
    width: rng.between(400, 3000),
    height: rng.between(400, 3000),
    nib: rng.between(40, 200),
    words: List.filled_by(rng.between(8, 60), at => draw_word(edit rng, at)),
  }
}

fn draw_word(edit rng: random.Rng, at: Size) -> Word {
  joint = if rng.below(3) > 0 { Joint.space } else if rng.below(2) == 0 { :tie } else { :new_line }
  Word { text: "w{at}", joint, width: 50 + rng.below(3000) }
}

pub fn Case.shape(self) -> Shape {
  Shape {
    outline: @outline,
    width: shape.Millimeters.units(@width),
    height: shape.Millimeters.units(@height),
  }
}

pub fn Case.pens(self) -> Pens {
  spacing = Spacing {
    ascender: hand.NibWidths.units(@ascender),
    x_height: hand.NibWidths.units(@x_height),
    descender: hand.NibWidths.units(@descender),
    line_gap: hand.NibWidths.units(@line_gap),
    word_gap: hand.NibWidths.units(@word_gap),
  }

  nib = pen.NibSize.units(@nib)
  Pens { nib, partner: nib, spacing }
}

pub fn Case.tenths(self, hundredths: Int) -> Int { (hundredths * @nib + 999) / 1000 }

pub fn Case.line_height(self) -> Int {
  @tenths(@ascender) + @tenths(@x_height) + @tenths(@descender)
}

pub fn Case.pitch(self) -> Int { @line_height() + @tenths(@line_gap) }

pub fn Case.length(self, words: [Word]) -> Int {
  @tenths(words.sum(word => word.width) + @word_gap * (words.size - 1))
}

// This measures from the sides of the box and not from its center, to be unlike the program.
fn Case.has_point(self, x: Int, y: Int) -> Bool {
  if not (0 <= x <= @width and 0 <= y <= @height) { return false }
  curve_height = min(@width, 2 * @height)
  match @outline {
    :oval => is_in_oval(x, y, @width, @height)
    :diamond =>
      2 * (min(x, @width - x) * @height + min(y, @height - y) * @width) >= @width * @height
    :arch => 2 * y >= curve_height or is_in_oval(x, y, @width, curve_height)
  }
}

fn is_in_oval(x: Int, y: Int, width: Int, height: Int) -> Bool {
  across = x * (width - x) * height.pow(2)
  down = y * (height - y) * width.pow(2)
  4 * (across + down) >= (width * height).pow(2)
}

pub fn Case.has_box(self, top: Int, start: Int, length: Int) -> Bool {
  [start, start + length].all(x => @has_point(x, top) and @has_point(x, top + @line_height()))
}

// Centers a line, and then steps it right while its share of the punctuation and the outline allow.
pub fn Case.start(self, top: Int, words: [Word]) -> Int {
  length = @length(words)
  centered = (@width - length) / 2
  hanging_nanometers = words[words.size - 1].punctuation_width * @nib * @hang_percent
  var moved = 0
  while 2 * (moved + 1) * 100_000 <= hanging_nanometers {
    if not @has_box(top, centered + moved + 1, length) { break }
    moved += 1
  }

  centered + moved
}

// Returns the length of the longest centered span whose start passes a test, or -1.
fn Case.longest(self, passes: fn(Int) -> Bool) -> Int {
  var low = 0, high = @width / 2 + 1
  while low < high {
    start = (low + high) / 2
    if passes(start) { high = start } else { low = start + 1 }
  }

  if low > @width / 2 { -1 } else { @width - 2 * low }
}

// The longest line that fits at each top, or -1.
pub fn Case.rooms(self) -> List<Int> {
  List.filled_by(@height + 1, top => @longest(start => @has_box(top, start, @width - 2 * start)))
}

pub fn is_whole_line(words: [Word]) -> Bool {
  [.., last] = words else return false
  last.joint != :tie and words[..words.size - 1].all(word => word.joint != :new_line)
}

// Returns the lengths of the lines, for each way to break these words that respects their joints.
pub fn Case.breakings(self, words: [Word]) -> List<List<Int>> {
  if words.is_empty() { return [[]] }
  var found = List<List<Int>>()
  for end in 1..=words.size {
    if not is_whole_line(words[..end]) { continue }
    for rest in @breakings(words[end..]) { found.push([@length(words[..end])] + rest) }
  }

  found
}

pub fn Case.fits(self, rooms: [Int], lengths: [Int], top: Int) -> Bool {
  for row, length in lengths {
    if not (rooms.get(top + row * @pitch()) is some(room) and length <= room) { return false }
  }

  true
}

pub fn Case.most_words(self) -> Size {
  (words, rooms) = (@words, @rooms())
  for count in reverse 1..=words.size {
    for lengths in @breakings(words[..count]) {
      for top in 0..=@height {
        if @fits(rooms, lengths, top) { return count }
      }
    }
  }

  0
}

// For each word, lists the end and the length of every line that could start with it.
fn Case.possible_lines(self, words: [Word]) -> List<List<(Size, Int)>> {
  List.filled_by(words.size, first => {
    var found = List<(Size, Int)>()
    for end in first + 1..=words.size {
      length = @length(words[first..end])
      if length <= @width and is_whole_line(words[first..end]) { found.push((end, length)) }
    }

    found
  })
}

// Gives what `most_words` does, on a card that's too large to list its breakings.
pub fn Case.most_words_by_table(self) -> Size {
  (rooms, lines, pitch) = (@rooms(), @possible_lines(@words), @pitch())

  // `reached[top][first]` is how far the words from `first` can get, on the lines from `top`.
  var reached = List.filled(@height + pitch + 1, List.filled_by(@words.size + 1, first => first))
  for top in reverse 0..=@height {
    for first, choices in lines {
      for (end, length) in choices {
        if length > rooms[top] { continue }
        reached[top][first] = max(reached[top][first], reached[top + pitch][end])
      }
    }
  }

  reached.map(row => row[0]).max() else 0
}

pub fn Case.spare_height(self, line_count: Int) -> Int {
  @height - line_count * @line_height() - (line_count - 1) * (@pitch() - @line_height())
}

// How a block sits in the shape, from best to worst. The first two are both centered.
pub type Centering = equal_or_spare_below | spare_above | moved

pub fn centering(top: Int, spare_height: Int) -> Centering {
  match (spare_height - top) - top {
    0 | 1 => :equal_or_spare_below
    -1 => :spare_above
    else => :moved
  }
}

// Returns the one or two tops at which a block is centered, with the higher first.
pub fn centered_tops(spare_height: Int) -> List<Int> {
  [spare_height / 2, spare_height / 2 + 1].filter(top => centering(top, spare_height) is not :moved)
}

// The width of a shrunken copy of the shape, at the middle of one of its lines.
fn Case.ideal(self, row: Int, line_count: Int) -> Int {
  y = (2 * row + 1) * @height / (2 * line_count)
  @width_at(y) * line_count * @pitch() / @height
}

pub fn Case.width_at(self, y: Int) -> Int { @longest(start => @has_point(start, y)) }

// The mean square of how far each line is from that width.
pub fn Case.unevenness(self, lengths: [Int]) -> F64 {
  var total = 0
  for row, length in lengths { total += (length - @ideal(row, lengths.size)).pow(2) }
  F64(total) / F64(lengths.size)
}

// Returns the least unevenness of these words on that many lines from `top`, if they fit there.
pub fn Case.least_unevenness(self, rooms: [Int], words: [Word], top: Int, line_count: Int) -> F64? {
  lines = @possible_lines(words)

  // The least sum of squares for each number of words that the lines so far can take.
  var totals = Map.of_pairs([(0, 0)])
  for row in 0..line_count {
    room = try rooms.get(top + row * @pitch())
    ideal = @ideal(row, line_count)
    var next = Map<Int, Int>()
    for first, total in totals {
      if first == words.size { continue }
      for (end, length) in lines[first] {
        sum = total + (length - ideal).pow(2)
        if length <= room { next[end] = min(sum, next.get(end) else sum) }
      }
    }

    totals = next
  }

  F64(try totals.get(words.size)) / F64(line_count)
}
