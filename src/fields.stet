// The numbers of a design that can be typed, and the check on each as it comes in.
import ./design { Design }
import ./hand { Enlargement, Extent, Gap, NibWidths, Percent, Ratio, Share }
import ./pen { Nib, NibSize }
import ./shape { Millimeters, Side }

type Number = Decimal(2)

pub type Field =
  | width
  | height
  | ascender
  | x_height
  | descender
  | line_gap
  | letter_gap
  | word_gap
  | large_times
  | hang_percent
  | letter(Text)
  | new_nib

pub table title(field: Field) -> Text {
  :width          => "Width"
  :height         => "Height"
  :ascender       => "Ascender"
  :x_height       => "x-height"
  :descender      => "Descender"
  :line_gap       => "Between lines"
  :letter_gap     => "Between letters"
  :word_gap       => "Between words"
  :large_times    => "Large lines, times"
  :hang_percent   => "Hang punctuation, %"
  :letter(letter) => "The width of {letter}"
  :new_nib        => "A nib"
}

// The number wasn't accepted. `expected` completes the sentence "Use a number …".
pub data Refused { expected: Text }

// Returns no text for a new nib, or for a letter that has no width.
pub fn value(card: Design, field: Field) -> Text {
  spacing = card.hand.spacing
  written = match field {
    :width => card.shape.width.text()
    :height => card.shape.height.text()
    :ascender => spacing.ascender.text()
    :x_height => spacing.x_height.text()
    :descender => spacing.descender.text()
    :line_gap => spacing.line_gap.text()
    :letter_gap => spacing.letter_gap.text()
    :word_gap => spacing.word_gap.text()
    :large_times => spacing.large_times.text()
    :hang_percent => card.hand.hang_percent.text()
    :letter(letter) => (card.hand.width(letter) else return "").text()
    :new_nib => return ""
  }

  written.without_trailing_zeros()
}

table step(field: Field) -> Number {
  :width or :height => 1
  :hang_percent     => 10
  else              => 0.1
}

// Returns the value that's some steps up or down, as if it had been typed.
pub fn nudged(card: Design, field: Field, steps: Int) -> Text? {
  ((try Number.read(value(card, field))) + step(field) * steps).text()
}

// A number that's too precise is refused, since rounding it could make a line seem to fit.
pub fn set(edit card: Design, field: Field, typed: Str) {
  match field {
    :width => card.shape.width = read_side(typed)
    :height => card.shape.height = read_side(typed)
    :ascender => card.hand.spacing.ascender = read_gap(typed)
    :x_height => card.hand.spacing.x_height = read_extent(typed)
    :descender => card.hand.spacing.descender = read_gap(typed)
    :line_gap => card.hand.spacing.line_gap = read_gap(typed)
    :letter_gap => card.hand.spacing.letter_gap = read_gap(typed)
    :word_gap => card.hand.spacing.word_gap = read_extent(typed)
    :large_times => card.hand.spacing.large_times = read_enlargement(typed)
    :hang_percent => card.hand.hang_percent = read_share(typed)
    :letter(letter) => card.hand.widths[letter] = read_extent(typed)
    :new_nib => card.add_nib(read_nib(typed))
  }
}

// Since + and - nudge, "+2" could mean 2 or 2 more.
fn refuse_sign(typed: Str) {
  if typed.get(0) is some('+' | '-') { fail Refused { expected: "with no sign" } }
}

fn read_side(typed: Str) -> Side {
  if Millimeters.read(typed) is some(number) and Side.of(number) is some(side) {
    refuse_sign(typed)
    return side
  }

  fail Refused { expected: "from 1 to 5000, to 1 decimal place" }
}

fn read_extent(typed: Str) -> Extent {
  if NibWidths.read(typed) is some(number) and Extent.of(number) is some(extent) {
    refuse_sign(typed)
    return extent
  }

  fail Refused { expected: "from 0.01 to 100, to 2 decimal places" }
}

fn read_gap(typed: Str) -> Gap {
  if NibWidths.read(typed) is some(number) and Gap.of(number) is some(gap) {
    refuse_sign(typed)
    return gap
  }

  fail Refused { expected: "from 0 to 100, to 2 decimal places" }
}

fn read_enlargement(typed: Str) -> Enlargement {
  if Ratio.read(typed) is some(number) and Enlargement.of(number) is some(times) {
    refuse_sign(typed)
    return times
  }

  fail Refused { expected: "from 1 to 10, to 2 decimal places" }
}

fn read_share(typed: Str) -> Share {
  if Percent.read(typed) is some(number) and Share.of(number) is some(share) {
    refuse_sign(typed)
    return share
  }

  fail Refused { expected: "from 0 to 100, with no decimal places" }
}

fn read_nib(typed: Str) -> Nib {
  if NibSize.read(typed) is some(number) and Nib.of(number) is some(nib) {
    refuse_sign(typed)
    return nib
  }

  fail Refused { expected: "from 0.01 to 100, to 2 decimal places" }
}
