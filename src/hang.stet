// Moves a line right, so that the punctuation at its end hangs. Lengths are tenths of a millimeter.
import ./hand { Word }
import ./pen { Pen }
import ./shape { Shape }

// Returns where a line that ends with this word starts. It has to fit the shape when it's centered.
pub fn start(shape: Shape, writer: Pen, top: Int, length: Int, last: Word) -> Int {
  // Even her share of the marks mustn't take a line across the outline.
  furthest = shape.width.units - shape.greater_inset(top, top + writer.line_height()) - length
  min(shape.centered_start(length) + half_of_share(writer, last), furthest)
}

// This rounds down, and only once. Its factors are hundredths of a nib width, hundredths of a
// millimeter and percent.
fn half_of_share(writer: Pen, last: Word) -> Int {
  last.marks_width * writer.nib.units * writer.spacing.hang_percent.units / (2 * 1000 * 100)
}
