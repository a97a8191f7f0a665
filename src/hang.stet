// Moves a line right, so that the punctuation at its end hangs. Lengths are tenths of a millimeter.
import ./hand { Share, Word }
import ./pen { Pen }
import ./shape { Shape }
import ./sheet { is_inside, takes_length }

// Whether a move is at most half of her share of this word's punctuation, with nothing rounded.
spec fn is_within_share(moved: Int, writer: Pen, last: Word, share: Share) -> Bool {
  2 * moved * 100_000 <= last.punctuation_width * writer.nib.units * share.units
}

// Whether a line that would fit centered is right of there by no more than its share allows, and
// another tenth of a millimeter would be more than that, or would cross the outline.
pub spec fn is_hung(
  shape: Shape,
  writer: Pen,
  top: Int,
  start: Int,
  length: Int,
  last: Word,
  share: Share,
) -> Bool {
  moved = start - (shape.width.units - length) / 2
  can_go_further = is_within_share(moved + 1, writer, last, share)
    and is_inside(shape, writer, top, start + 1, length)
  fits_centered = length >= 0 and takes_length(shape, writer, top, length)
  fits_centered
    and moved >= 0
    and is_within_share(moved, writer, last, share)
    and not can_go_further
}

// Returns where a line that ends with this word starts.
pub fn line_start(
  shape: Shape,
  writer: Pen,
  top: Int,
  length: Int,
  last: Word,
  share: Share,
) -> Int {
  proved require length >= 0, takes_length(shape, writer, top, length)
  claim is_inside(shape, writer, top, result, length)
  claim is_hung(shape, writer, top, result, length, last, share)

  // Even her share of the punctuation mustn't take a line across the outline.
  furthest = shape.width.units - shape.greater_inset(top, top + writer.line_height()) - length
  min(shape.centered_start(length) + half_of_share(writer, last, share), furthest)
}

// This rounds down, and only once. Its factors are hundredths of a nib width, hundredths of a
// millimeter and percent.
fn half_of_share(writer: Pen, last: Word, share: Share) -> Int {
  last.punctuation_width * writer.nib.units * share.units / (2 * 1000 * 100)
}
