// Draws the shape to scale. A Braille character has two by four dots, which are about square.
import extra/tui { Frame, Style }
import ./shape { Shape }

const outline_style = Style { color: :cyan }
const blank_braille = 0x2800
const dot_bits = [[0x01, 0x08], [0x02, 0x10], [0x04, 0x20], [0x40, 0x80]]

// Where the shape's box is in the frame, in dots.
type Viewport { shape: Shape, left: Int, top: Int, width: Int, height: Int }

// Returns the largest centered viewport that keeps the shape's proportions.
fn Viewport.new(shape: Shape, frame: Frame) -> Viewport {
  max_width = frame.columns * 2
  max_height = frame.rows * 4
  width = min(max_width, (max_height * shape.width.units).ceil_div(shape.height.units))
  height = min(max_height, (max_width * shape.height.units).ceil_div(shape.width.units))
  Viewport { shape, left: (max_width - width) / 2, top: (max_height - height) / 2, width, height }
}

// Returns how many dots are left of the outline in this row of the viewport.
fn Viewport.inset(self, row: Int) -> Int {
  middle = (@width - 1) / 2
  if not 0 <= row < @height { return middle + 1 }
  y = (2 * row + 1) * @shape.height.units / (2 * @height)
  min(@shape.inset(y) * @width / @shape.width.units, middle)
}

// The dots that are set in each cell, by column and row.
type Dots { cells: Map<(Int, Int), Int> = Map() }

fn Dots.set(edit self, x: Int, y: Int) {
  @cells.get_or_insert((x / 2, y / 4), 0) |= dot_bits[y % 4][x % 2]
}

fn Dots.paint(self, edit frame: Frame, style: Style) {
  for (column, row), bits in @cells {
    pattern = Char.of(u32(blank_braille + bits)) else panic("every Braille pattern is a character")
    frame.put(column, row, "{pattern}", style)
  }
}

fn outline_dots(view: Viewport) -> Dots {
  var dots = Dots {}
  for row in 0..view.height {
    // Where the outline is nearly level, it runs on until it meets the next row's.
    inset = view.inset(row)
    for x in inset..max(inset + 1, max(view.inset(row - 1), view.inset(row + 1))) {
      dots.set(view.left + x, view.top + row)
      dots.set(view.left + view.width - 1 - x, view.top + row)
    }
  }

  dots
}

pub fn draw(edit frame: Frame, shape: Shape) {
  outline_dots(Viewport(shape, frame)).paint(edit frame, outline_style)
}
