// The ruling guide, and the sentences that sum up a plan.
import unicode
import ./layout { Layout, text_of }
import ./pen { Nib }
import ./plan { Outcome, Plan }
import ./shape { Millimeters }

const headings: List<Text> = ["Line", "Top", "Waist", "Base", "Bottom", "Start", "Length", "Words"]

fn millimeters(tenths: Int) -> Text { Millimeters.units(tenths).text() }

pub fn nib_name(nib: Nib) -> Text { "{nib.text().without_trailing_zeros()} mm" }

pub fn verdict(outcome: Outcome) -> Text {
  match outcome {
    :no_words => "There's no wording yet."
    :unmeasured(letters) => "These letters need a width: {letters.join(" ")}"
    :no_nibs => "There are no nibs to try."
    :planned(made) => nib_verdict(made)
  }
}

fn nib_verdict(made: Plan) -> Text {
  largest = made.largest else return "None of your nibs takes all of the words."
  "Your largest nib that works is {nib_name(largest)}."
}

// Returns what she has to know before she inks.
pub fn warnings(made: Plan) -> List<Text> {
  var found = List<Text>()
  overflow = made.layout.overflow
  if not overflow.is_empty() {
    count = overflow.size.with_noun("word", "words")
    nib = nib_name(made.layout.pen.nib)
    found.push("OVERFLOW of {count} with the {nib} nib: {text_of(overflow)}")
  }

  if not made.borrowed.is_empty() {
    found.push("Sample widths, and not yours, were used for: {made.borrowed.join(" ")}")
  }

  found
}

pub fn text(made: Plan) -> Text {
  (card, writer) = (made.layout.shape, made.layout.pen)
  (line_height, x_height) = (millimeters(writer.line_height()), millimeters(writer.x_height()))
  summary: List<Text> = [
    "Ruling guide for the {nib_name(writer.nib)} nib",
    "Shape: {card.outline.name}, {card.width} mm wide and {card.height} mm high",
    "Line height: {line_height} mm, with an x-height of {x_height} mm",
    nib_verdict(made),
  ]

  """
    {(summary + warnings(made)).join("\n")}

    All in mm. Measure Top, Waist, Base and Bottom down from the top of the box
    around the shape, and Start from its left side.

    {line_table(made.layout)}
    """
}

fn line_table(laid: Layout) -> Text {
  var rows: List<List<Text>> = [headings]
  for at, line in laid.lines {
    waist = line.top + laid.pen.ascender()
    base = waist + laid.pen.x_height()
    lengths = [line.top, waist, base, line.top + laid.pen.line_height(), line.start, line.length]
    rows.push(["{at + 1}"] + lengths.map(millimeters) + [text_of(line.words)])
  }

  unicode.format_table(rows, List.filled(headings.size - 1, unicode.Align.right))
}
