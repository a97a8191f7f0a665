// A hand written with one nib. This turns nib widths into tenths of a millimeter, always rounding
// up, so that the letters never need more room than they were given.
import ./hand { NibWidths, Spacing, Word }
import ./wording { Scale }

// The width of a nib, in millimeters.
pub type NibSize = Decimal(2)
pub type Nib = NibSize where 0.01 <= it <= 100

pub data Pen { nib: Nib, spacing: Spacing }

// A card's ordinary nib, and the one for its large lines.
pub data Pens { nib: Nib, partner: Nib, spacing: Spacing }

// Hundredths of a nib width times hundredths of a millimeter make this many to a tenth.
const per_tenth = 1000

// The length of some words on one line, with a space between each two.
pub spec fn length_of(words: [Word], writer: Pen) -> Int {
  gap = writer.spacing.word_gap.units
  ((words.sum(word => word.width + gap) - gap) * writer.nib.units).ceil_div(1000)
}

// Whether a height has room for this many nib widths, with less than a tenth to spare.
pub spec fn is_just_enough(height: Int, size: NibWidths, nib: Nib) -> Bool {
  0 <= height * 1000 - size.units * nib.units < 1000
}

pub fn Pen.tenths(self, hundredths: Int) -> Int { (hundredths * @nib.units).ceil_div(per_tenth) }

pub fn Pen.ascender(self) -> Int {
  claim is_just_enough(result, @spacing.ascender, @nib)

  @tenths(@spacing.ascender.units)
}

pub fn Pen.x_height(self) -> Int {
  claim is_just_enough(result, @spacing.x_height, @nib)

  @tenths(@spacing.x_height.units)
}

pub fn Pen.descender(self) -> Int {
  claim is_just_enough(result, @spacing.descender, @nib)

  @tenths(@spacing.descender.units)
}

// From the top of the ascenders to the bottom of the descenders.
pub fn Pen.line_height(self) -> Int {
  claim result >= 1

  // Each of the three parts is rounded up, by less than a tenth.
  spec needed = (@spacing.ascender + @spacing.x_height + @spacing.descender).units * @nib.units
  claim needed <= result * 1000 < needed + 3000

  @ascender() + @x_height() + @descender()
}

pub fn Pen.line_gap(self) -> Int { @tenths(@spacing.line_gap.units) }

pub fn Pens.pen(self, scale: Scale) -> Pen {
  claim result.spacing == @spacing
  claim if scale is :large { result.nib == @partner } else { result.nib == @nib }

  Pen { nib: if scale is :large { @partner } else { @nib }, spacing: @spacing }
}

// From the top of one line to the top of the next.
pub fn Pens.pitch(self, upper: Scale, lower: Scale) -> Int {
  spec gap = result - @pen(upper).line_height()
  claim gap >= 0
  claim is_just_enough(gap, @spacing.line_gap, max(@pen(upper).nib, @pen(lower).nib))

  @pen(upper).line_height() + max(@pen(upper).line_gap(), @pen(lower).line_gap())
}
