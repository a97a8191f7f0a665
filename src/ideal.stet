// The smaller copy of the shape that a block's lines should form.
import ./pen { Pens }
import ./shape { Shape }
import ./wording { Scale }

// Heights are doubled, which keeps each half of a line or of a gap whole.
pub type Ideal { shape: Shape, twice_top: Int, twice_height: Int }

// The copy takes in half of the first line's own gap above the block, and of the last line's below.
pub fn Ideal.new(shape: Shape, pens: Pens, top: Int, height: Int, ends: (Scale, Scale)) -> Ideal {
  (above, below) = (pens.pen(ends.0).line_gap(), pens.pen(ends.1).line_gap())
  Ideal { shape, twice_top: 2 * top - above, twice_height: 2 * height + above + below }
}

// Returns the copy's width at the middle of a line, which is 0 below its foot.
pub fn Ideal.length(self, top: Int, line_height: Int) -> Int {
  @width_at(@middle_of(top, line_height))
}

// Returns the most that that could be, for a line at `top` or any lower. Every shape is widest at
// its middle or at its foot.
pub fn Ideal.longest_from(self, top: Int, line_height: Int) -> Int {
  height = @shape.height.units
  max(@width_at(max(@middle_of(top, line_height), height / 2)), @width_at(height))
}

// Returns the height in the full-size shape that matches the middle of a line.
fn Ideal.middle_of(self, top: Int, line_height: Int) -> Int {
  (2 * top + line_height - @twice_top) * @shape.height.units / @twice_height
}

fn Ideal.width_at(self, y: Int) -> Int {
  (width, height) = (@shape.width.units, @shape.height.units)
  if y > height { return 0 }
  (width - 2 * @shape.inset(y)) * @twice_height / (2 * height)
}
