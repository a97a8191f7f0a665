// The numbers of a design that can be typed, and the check on each as it comes in.
import ./design { Design }
import ./hand { Enlargement, Extent, Gap, NibWidths, Percent, Ratio, Share }
import ./pen { Nib, NibSize }
import ./shape { Millimeters, Side }

type Number = Decimal(2)

pub type Field =
  | width
  | height
  | ascender
  | x_height
  | descender
  | line_gap
  | letter_gap
  | word_gap
  | large_times
  | hang_percent
  | letter(Text)
  | new_nib

pub table title(field: Field) -> Text {
  :width          => "Width"
  :height         => "Height"
  :ascender       => "Ascender"
  :x_height       => "x-height"
  :descender      => "Descender"
  :line_gap       => "Between lines"
  :letter_gap     => "Between letters"
  :word_gap       => "Between words"
  :large_times    => "Large lines, times"
  :hang_percent   => "Hang punctuation, %"
  :letter(letter) => "The width of {letter}"
  :new_nib        => "A nib"
}

// The number wasn't accepted. `expected` completes the sentence "Use a number …".
pub data Refused { expected: Text }

// Returns no text for a new nib, or for a letter that has no width.
pub fn value(card: Design, field: Field) -> Text {
  spacing = card.hand.spacing
  written = match field {
    :width => card.shape.width.text()
    :height => card.shape.height.text()
    :ascender => spacing.ascender.text()
    :x_height => spacing.x_height.text()
    :descender => spacing.descender.text()
    :line_gap => spacing.line_gap.text()
    :letter_gap => spacing.letter_gap.text()
    :word_gap => spacing.word_gap.text()
    :large_times => spacing.large_times.text()
    :hang_percent => card.hand.hang_percent.text()
    :letter(letter) => (card.hand.width(letter) else return "").text()
    :new_nib => return ""
  }

  written.without_trailing_zeros()
}

table step(field: Field) -> Number {
  :width or :height => 1
  :hang_percent     => 10
  else              => 0.1
}

// Returns the value that's some steps up or down, as if it had been typed.
pub fn nudged(card: Design, field: Field, steps: Int) -> Text? {
  ((try Number.read(value(card, field))) + step(field) * steps).text()
}

// Says in words what each field's type allows.
table range(field: Field) -> Str {
  :width or :height                                   => "from 1 to 5000, to 1 decimal place"
  :ascender or :descender or :line_gap or :letter_gap => "from 0 to 100, to 2 decimal places"
  :x_height or :word_gap or :letter(_) or :new_nib    => "from 0.01 to 100, to 2 decimal places"
  :large_times                                        => "from 1 to 10, to 2 decimal places"
  :hang_percent                                       => "from 0 to 100, with no decimal places"
}

// Returns the design with this number in its field.
pub fn with_number(card: Design, field: Field, typed: Str) -> Design {
  changed = with_number_in_range(card, field, typed) else fail Refused { expected: range(field) }

  // Since + and - nudge, "+2" could mean 2 or 2 more. This comes second so that the range's message
  // wins, since "-5" is more likely meant as a negative number.
  if typed.get(0) is some('+' | '-') { fail Refused { expected: "with no sign" } }
  changed
}

// A number that's too precise gives none, since rounding it could make a line seem to fit.
fn with_number_in_range(take card: Design, field: Field, typed: Str) -> Design? {
  (millimeters, nib_widths) = (Millimeters.read(typed), NibWidths.read(typed))
  edit spacing = card.hand.spacing
  match field {
    :width => card.shape.width = try Side.of(try millimeters)
    :height => card.shape.height = try Side.of(try millimeters)
    :ascender => spacing.ascender = try Gap.of(try nib_widths)
    :x_height => spacing.x_height = try Extent.of(try nib_widths)
    :descender => spacing.descender = try Gap.of(try nib_widths)
    :line_gap => spacing.line_gap = try Gap.of(try nib_widths)
    :letter_gap => spacing.letter_gap = try Gap.of(try nib_widths)
    :word_gap => spacing.word_gap = try Extent.of(try nib_widths)
    :large_times => spacing.large_times = try Enlargement.of(try Ratio.read(typed))
    :hang_percent => card.hand.hang_percent = try Share.of(try Percent.read(typed))
    :letter(letter) => card.hand.widths[letter] = try Extent.of(try nib_widths)
    :new_nib => card.add_nib(try Nib.of(try NibSize.read(typed)))
  }

  card
}
