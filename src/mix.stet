// Words of both scales. Their block's height, and where each line is in it, depend on how many
// lines each stretch of one scale takes.
import ./ideal { Ideal }
import ./sheet { Sheet }
import ./wording { Scale }

// A number of lines of each scale.
pub data Tally { ordinary: Int = 0, large: Int = 0 }

pub fn Tally.at(self, scale: Scale) -> Int {
  if scale is :large { @large } else { @ordinary }
}

pub fn Tally.total(self) -> Int { @ordinary + @large }

pub fn Tally.plus(self, scale: Scale, count: Int) -> Tally {
  match scale {
    :ordinary => Tally { ..self, ordinary: @ordinary + count }
    :large => Tally { ..self, large: @large + count }
  }
}

// The words from one change of scale to the next.
pub data Passage {
  scale: Scale,
  first: Size,
  end: Size,
  // The words after it need a line for each paragraph, and can't break at a tie.
  fewest_after: Tally,
  most_after: Tally,
}

// A block that a search has found, with the number of lines for each passage.
pub data Proposal {
  top: Int,
  line_counts: List<Size>,
  // Its strain per line can't be below this. A search gives its lowest bounds first.
  least_strain: Int = 0,
}

pub type Mix {
  pub readonly passages: List<Passage>,
  fewest: Tally,
  most: Tally,
  // An ordinary line has a wider gap than its own if the next is large. This is all that those add.
  extra_gaps: Int,
}

pub fn Mix.new(sheet: Sheet, word_count: Size) -> Mix {
  var passages = List<Passage>(), fewest = Tally {}, most = Tally {}
  for at, word in reverse sheet.words[..word_count] {
    scale = word.scale
    if passages.last()?.scale != scale {
      passages.push(Passage {
        scale,
        first: at,
        end: at + 1,
        fewest_after: fewest,
        most_after: most,
      })
    }

    passages[passages.size - 1].first = at
    if word.joint is :new_line or at + 1 == word_count { fewest = fewest.plus(scale, 1) }
    if word.joint is not :tie { most = most.plus(scale, 1) }
  }

  extra_gaps = passages
    .filter(passage => passage.end < word_count)
    .sum(passage => sheet.pitch(passage.end) - sheet.pens.pitch(passage.scale, passage.scale))
  Mix { passages: passages.reversed(), fewest, most, extra_gaps }
}

pub fn Mix.word_count(self) -> Size { @passages.last()?.end else 0 }

// Returns the height of a block with these lines, which is the same however the passages share
// them.
pub fn Mix.height(self, sheet: Sheet, lines: Tally) -> Int {
  pitches = Scale.all.sum(scale => lines.at(scale) * sheet.pens.pitch(scale, scale))
  pitches + @extra_gaps - sheet.pens.pen(@ends().1).line_gap()
}

// Returns the tallies that a block might have, with the likeliest to be the most even first.
pub fn Mix.tallies(self, sheet: Sheet) -> List<Tally> {
  var tallies = List<Tally>()
  @each_tally(sheet, lines => tallies.push(lines))
  @likeliest_first(sheet, tallies, lines => @height(sheet, lines))
}

// Returns their different heights, in the same order. A long wording has too many tallies to list.
pub fn Mix.heights(self, sheet: Sheet) -> List<Int> {
  var heights = Set<Int>()
  @each_tally(sheet, lines => { heights.add(@height(sheet, lines)) })
  @likeliest_first(sheet, heights.keys(), height => height)
}

fn Mix.likeliest_first<T: Plain>(
  self,
  sheet: Sheet,
  take blocks: List<T>,
  height_of: fn(T) -> Int,
) -> List<T> {
  likely = @likely_height(sheet)
  blocks.sort_by_int(block => (height_of(block) - likely).abs())
  blocks
}

// Visits each tally of lines that the words might take, and that isn't taller than the shape.
fn Mix.each_tally(self, sheet: Sheet, visit: fn(Tally)) {
  for ordinary in @fewest.ordinary..=@most.ordinary {
    for large in @fewest.large..=@most.large {
      lines = Tally { ordinary, large }
      if @height(sheet, lines) > sheet.shape.height.units { break }
      visit(lines)
    }
  }
}

// Estimates the most even block's height, as that of the copy of the shape that the words would
// just cover.
fn Mix.likely_height(self, sheet: Sheet) -> Int {
  (width, height) = (sheet.shape.width.units, sheet.shape.height.units)
  mean_width = List.filled_by(height, y => max(1, width - 2 * sheet.shape.inset(y))).sum() / height
  area = @passages.sum(
    passage => sheet.length(passage.first, passage.end)
      * sheet.pens.pitch(passage.scale, passage.scale)
  )
  (area / mean_width * height).isqrt()
}

pub fn Mix.ideal(self, sheet: Sheet, top: Int, height: Int) -> Ideal {
  Ideal(sheet.shape, sheet.pens, top, height, @ends())
}

fn Mix.ends(self) -> (Scale, Scale) { (@passages[0].scale, @passages[@passages.size - 1].scale) }

// Returns each line's scale, given how many lines each passage has.
pub fn Mix.scales(self, line_counts: [Size]) -> List<Scale> {
  var scales = List<Scale>()
  for at, passage in @passages { scales.grow_by(line_counts[at], passage.scale) }
  scales
}
