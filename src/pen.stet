// A hand written with one nib. This turns nib widths into tenths of a millimeter, always rounding
// up, so that the letters never need more room than they were given.
import ./hand { Spacing, Word }

// The width of a nib, in millimeters.
pub type NibSize = Decimal(2)
pub type Nib = NibSize where 0.01 <= it <= 100

pub data Pen { nib: Nib, spacing: Spacing }

// Hundredths of a nib width times hundredths of a millimeter make this many to a tenth.
const per_tenth = 1000

// The length of some words on one line, with a space between each two.
pub spec fn length_of(words: [Word], writer: Pen) -> Int {
  gap = writer.spacing.word_gap.units
  ((words.sum(word => word.width + gap) - gap) * writer.nib.units).ceil_div(1000)
}

pub fn Pen.tenths(self, hundredths: Int) -> Int { (hundredths * @nib.units).ceil_div(per_tenth) }

pub fn Pen.ascender(self) -> Int { @tenths(@spacing.ascender.units) }
pub fn Pen.x_height(self) -> Int { @tenths(@spacing.x_height.units) }
pub fn Pen.descender(self) -> Int { @tenths(@spacing.descender.units) }

// From the top of the ascenders to the bottom of the descenders.
pub fn Pen.line_height(self) -> Int {
  claim result >= 1
  claim result * 1000
    >= (@spacing.ascender + @spacing.x_height + @spacing.descender).units * @nib.units

  @ascender() + @x_height() + @descender()
}

// From the top of one line to the top of the next.
pub fn Pen.pitch(self) -> Int {
  claim result >= @line_height()

  @line_height() + @tenths(@spacing.line_gap.units)
}
