// What the screen says of the numbers that were refused.
import unicode
import ./fields { Field }

// `expected` completes the sentence "Use a number …".
pub data Refusal { field: Field, typed: Text, expected: Text }

// What she typed is cut to one row's length, so that a stray paste can't push the rest off the
// screen.
pub fn Refusal.sentence(self, columns: Size) -> Text {
  typed = unicode.truncate(unicode.words(@typed).join(" "), columns)
  "{fields.title(@field)} can't be {typed}. Use a number {@expected}."
}

// Names as many of their fields as fit in one row, from the latest back, and counts the rest.
pub fn summary(earlier: [Refusal], columns: Size) -> Text {
  titles = earlier.reversed().map(refused => fields.title(refused.field))
  for named in reverse 1..=titles.size {
    rest = if named == titles.size { "" } else { " and {titles.size - named} more" }
    row = "Also refused: {titles[..named].join(", ")}{rest}"
    if unicode.display_width(row) <= columns { return row }
  }

  "Also refused: {titles.size} more"
}
