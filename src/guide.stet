// The ruling guide, and the sentences that sum up a plan.
import unicode
import ./layout { Layout, Line, text_of }
import ./pen { NibSize, Pen, is_just_enough, length_of }
import ./plan { Outcome, Plan }
import ./shape { Millimeters, has_point }

// An older guide's file is known by these first words.
pub const opening = "Ruling guide for the "

const min_off_center: Millimeters = 1
const last_headings: List<Text> = ["Top", "Waist", "Base", "Bottom", "Start", "Length", "Words"]

// The tenths of a millimeter that she reads in a cell.
spec fn reading(cell: Str) -> Int { Millimeters.read(cell)?.units else -1 }

fn millimeters(tenths: Int) -> Text {
  claim reading(result) == tenths

  Millimeters.units(tenths).text()
}

pub fn nib_number(nib: NibSize) -> Text { nib.text().without_trailing_zeros() }
pub fn nib_name(nib: NibSize) -> Text { "{nib_number(nib)} mm" }

pub fn verdict(outcome: Outcome) -> Text {
  match outcome {
    :no_words => "There's no wording yet."
    :unmeasured(letters) => "These letters need a width: {letters.join(" ")}"
    :no_nibs => "There are no nibs to try."
    :no_partner(lack) =>
      "The {nib_name(lack.nib)} nib needs a partner of at least {nib_name(lack.needed)}."
    :planned(made) => nib_verdict(made)
  }
}

fn nib_verdict(made: Plan) -> Text {
  largest = made.largest else return "None of your nibs takes all of the words."
  "Your largest nib that works is {nib_name(largest)}."
}

// How far the lines are below the center of the shape's box, in tenths of a millimeter and rounded
// toward 0. It's negative if they're above it.
fn below_center(laid: Layout) -> Int {
  claim if laid.lines.is_empty() { result == 0 }
  claim if laid.lines.first() is some(first) and laid.lines.last() is some(last) {
    twice =
      first.top + (last.top + laid.pens.pen(last.scale).line_height()) - laid.shape.height.units
    if twice >= 0 { 0 <= twice - 2 * result <= 1 } else { 0 <= 2 * result - twice <= 1 }
  }

  first = laid.lines.first() else return 0
  last = laid.lines[laid.lines.size - 1]
  laid.shape.lean(first.top, last.top + laid.pens.pen(last.scale).line_height()) / 2
}

fn off_center_warning(below: Int) -> Text {
  side = if below > 0 { "below" } else { "above" }
  "To fit, the words are {millimeters(below.abs())} mm {side} center."
}

// Returns what she has to know before she inks.
pub fn warnings(made: Plan) -> List<Text> {
  // Words that sit 1 mm or more off center always get the last warning, and it displaces no other.
  spec is_off_center = below_center(made.layout).abs() >= 10
  claim if is_off_center {
    result.last() == off_center_warning(below_center(made.layout))
  }

  claim result.size
    == [made.layout.overflow.size > 0, made.borrowed.size > 0, is_off_center].count(is_so => is_so)

  var found = List<Text>()
  overflow = made.layout.overflow
  if not overflow.is_empty() {
    count = overflow.size.with_noun("word", "words")
    nib = nib_name(made.layout.pens.nib)
    found.push("OVERFLOW of {count} with the {nib} nib: {text_of(overflow)}")
  }

  if not made.borrowed.is_empty() {
    found.push("Sample widths, and not yours, were used for: {made.borrowed.join(" ")}")
  }

  below = below_center(made.layout)
  if below.abs() >= min_off_center.units { found.push(off_center_warning(below)) }
  found
}

pub fn text(made: Plan) -> Text {
  (card, writer) = (made.layout.shape, made.layout.pens.pen(:ordinary))
  (line_height, x_height) = (millimeters(writer.line_height()), millimeters(writer.x_height()))
  var summary: List<Text> = [
    "{opening}{nib_name(writer.nib)} nib",
    "Shape: {card.outline.name}, {card.width} mm wide and {card.height} mm high",
    "Line height: {line_height} mm, with an x-height of {x_height} mm",
  ]

  if made.layout.has_large_paragraph() { summary.push(large_lines(made.layout.pens.pen(:large))) }
  summary.push(nib_verdict(made))

  """
    {(summary + warnings(made)).join("\n")}

    All in mm. Measure Top, Waist, Base and Bottom down from the top of the box
    around the shape, and Start from its left side.

    {line_table(made.layout)}
    """
}

fn large_lines(writer: Pen) -> Text {
  (line_height, x_height) = (millimeters(writer.line_height()), millimeters(writer.x_height()))
  "Large lines: {nib_name(writer.nib)} nib, {line_height} mm high, with an x-height of {x_height} mm"
}

fn line_table(laid: Layout) -> Text {
  first_headings: List<Text> = if laid.has_large_paragraph() { ["Line", "Nib"] } else { ["Line"] }
  headings = first_headings + last_headings
  unicode.format_table([headings] + rows(laid), List.filled(headings.size - 1, unicode.Align.right))
}

// Whether a row's cells, in the order of the headings, are right for this line.
spec fn is_ruling(cells: [Text], laid: Layout, line: Line) -> Bool {
  at = if laid.has_large_paragraph() { 2 } else { 1 }
  if cells.size != at + 7 { return false }
  (top, waist, base) = (reading(cells[at]), reading(cells[at + 1]), reading(cells[at + 2]))
  (bottom, start, length) = (reading(cells[at + 3]), reading(cells[at + 4]), reading(cells[at + 5]))
  nib = if line.scale is :large { laid.pens.partner } else { laid.pens.nib }
  spacing = laid.pens.spacing

  is_named = at == 1 or cells[1] == nib_number(nib)
  is_placed = top == line.top and start == line.start
  has_room_for_letters = is_just_enough(waist - top, spacing.ascender, nib)
    and is_just_enough(base - waist, spacing.x_height, nib)
    and is_just_enough(bottom - base, spacing.descender, nib)
    and length == length_of(line.words, Pen { nib, spacing })
  is_in_shape = has_point(laid.shape, start, top)
    and has_point(laid.shape, start + length, top)
    and has_point(laid.shape, start, bottom)
    and has_point(laid.shape, start + length, bottom)
  is_named and is_placed and has_room_for_letters and is_in_shape
}

fn rows(laid: Layout) -> List<List<Text>> {
  claim result.size == laid.lines.size
  claim every at, line in laid.lines {
    is_ruling(result[at], laid, line) and result[at].last() == text_of(line.words)
  }

  names_nib = laid.has_large_paragraph()
  List.filled_by(laid.lines.size, at => row(laid, at, names_nib))
}

fn row(laid: Layout, at: Size, names_nib: Bool) -> List<Text> {
  proved require names_nib == laid.has_large_paragraph()
  claim is_ruling(result, laid, laid.lines[at])
  claim result.last() == text_of(laid.lines[at].words)

  line = laid.lines[at]
  writer = laid.pens.pen(line.scale)
  waist = line.top + writer.ascender()
  base = waist + writer.x_height()
  lengths = [line.top, waist, base, line.top + writer.line_height(), line.start, line.length]
  nib: List<Text> = if names_nib { [nib_number(writer.nib)] } else { [] }
  ["{at + 1}"] + nib + lengths.map(millimeters) + [text_of(line.words)]
}
