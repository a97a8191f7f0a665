// Draws the shape and its lines to scale. A Braille character has two by four dots, which are about
// square.
import unicode
import extra/tui { Frame, Style }
import ./layout { Layout, Line, text_of }
import ./shape { Shape }

const outline_style = Style { color: :cyan }
const blank_braille = 0x2800
const dot_bits = [[0x01, 0x08], [0x02, 0x10], [0x04, 0x20], [0x40, 0x80]]

// Where the shape's box is in the frame, in dots.
type Viewport { shape: Shape, left: Int, top: Int, width: Int, height: Int }

// Returns the largest centered viewport that keeps the shape's proportions, and leaves `margin`
// columns at each side.
fn Viewport.new(shape: Shape, frame: Frame, margin: Int = 0) -> Viewport {
  max_width = max(frame.columns - 2 * margin, 0) * 2
  max_height = frame.rows * 4
  width = min(max_width, (max_height * shape.width.units).ceil_div(shape.height.units))
  height = min(max_height, (max_width * shape.height.units).ceil_div(shape.width.units))
  Viewport {
    shape,
    left: (frame.columns * 2 - width) / 2,
    top: (max_height - height) / 2,
    width,
    height,
  }
}

fn Viewport.dot_x(self, x: Int) -> Int { @left + x * @width / @shape.width.units }
fn Viewport.dot_y(self, y: Int) -> Int { @top + y * @height / @shape.height.units }

// Returns how many dots are left of the outline in this row of the viewport.
fn Viewport.inset(self, row: Int) -> Int {
  middle = (@width - 1) / 2
  if not 0 <= row < @height { return middle + 1 }
  y = (2 * row + 1) * @shape.height.units / (2 * @height)
  min(@shape.inset(y) * @width / @shape.width.units, middle)
}

// The dots that are set in each cell, by column and row.
type Dots { cells: Map<(Int, Int), Int> = Map() }

fn Dots.set(edit self, x: Int, y: Int) {
  @cells.get_or_insert((x / 2, y / 4), 0) |= dot_bits[y % 4][x % 2]
}

fn Dots.paint(self, edit frame: Frame, style: Style) {
  for (column, row), bits in @cells {
    pattern = Char.of(u32(blank_braille + bits)) else panic("every Braille pattern is a character")
    frame.put(column, row, "{pattern}", style)
  }
}

fn outline_dots(view: Viewport) -> Dots {
  var dots = Dots {}
  for row in 0..view.height {
    // Where the outline is nearly level, it runs on until it meets the next row's.
    inset = view.inset(row)
    for x in inset..max(inset + 1, max(view.inset(row - 1), view.inset(row + 1))) {
      dots.set(view.left + x, view.top + row)
      dots.set(view.left + view.width - 1 - x, view.top + row)
    }
  }

  dots
}

pub fn draw_outline(edit frame: Frame, shape: Shape) {
  outline_dots(Viewport(shape, frame)).paint(edit frame, outline_style)
}

// Shows each line's words if every line has a row of its own, and otherwise a stroke for each line.
pub fn draw_layout(edit frame: Frame, laid: Layout) {
  view = Viewport(laid.shape, frame, margin: if laid.has_large_paragraph() { 1 } else { 0 })
  var dots = outline_dots(view)
  middles = laid.lines.map(line => line.top + laid.pens.pen(line.scale).line_height() / 2)
  has_own_rows = are_rows_apart(view, middles)
  if not has_own_rows {
    for at, line in laid.lines { draw_stroke(edit dots, view, line, view.dot_y(middles[at])) }
  }

  dots.paint(edit frame, outline_style)
  if has_own_rows {
    for at, line in laid.lines {
      draw_words(edit frame, view, line, view.dot_y(middles[at]) / 4)
    }
  }

  for at, line in laid.lines {
    if line.scale is :large { point_at_row(edit frame, view.dot_y(middles[at]) / 4) }
  }
}

fn point_at_row(edit frame: Frame, row: Int) {
  frame.put(0, row, "▸", Style {})
  frame.put(frame.columns - 1, row, "◂", Style {})
}

fn draw_stroke(edit dots: Dots, view: Viewport, line: Line, y: Int) {
  for x in view.dot_x(line.start)..view.dot_x(line.start + line.length) {
    dots.set(x, y)
    if line.scale is :large { dots.set(x, y + 1) }
  }
}

fn are_rows_apart(view: Viewport, middles: [Int]) -> Bool {
  for at in 1..middles.size {
    if view.dot_y(middles[at] - middles[at - 1]) - view.dot_y(0) < 4 { return false }
  }

  true
}

// The highlight has the line's true place and length. The terminal's letters aren't to scale, so
// they may be shorter or longer than that, and they're cut if they'd reach the outline.
fn draw_words(edit frame: Frame, view: Viewport, line: Line, row: Int) {
  inset = max(view.inset(row * 4 - view.top), view.inset(row * 4 + 3 - view.top))
  columns = max(1, (line.length * view.width / view.shape.width.units + 1) / 2)

  // Rounding these dots up, and then `left` down, gives the nearest column.
  moved = line.start - view.shape.centered_start(line.length)
  moved_dots = (moved * view.width).ceil_div(view.shape.width.units)
  room = (view.width - 2 * (inset + moved_dots)) / 2 - 2
  words = unicode.truncate(text_of(line.words), max(columns, room))
  padded = unicode.center(words, columns)
  width = unicode.display_width(padded)
  left = (frame.columns - width + moved_dots) / 2

  var column = 0
  for letter in unicode.graphemes(padded) {
    is_on_line = 0 <= column - (width - columns) / 2 < columns
    frame.put(left + column, row, letter, Style { reverse: is_on_line, bold: line.scale is :large })
    column += unicode.display_width(letter)
  }
}
