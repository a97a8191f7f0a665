import ./design { Design }
import ./model { Case }
import ./samples { invitation, tight_diamond, two_letters }
import ./shape { Shape }
import ./two_nibs { TwoNibs }

fn guide_for(card: Design) -> Text {
  :planned(made) = plan.make(card) else panic("there's no plan")
  text(made)
}

test "the guide gives each line's heights, start and length" {
  shape = Shape { outline: :diamond, width: 60, height: 60 }
  expect guide_for(Design { ..two_letters("no\nno~on\non"), shape }) == """
    Ruling guide for the 1 mm nib
    Shape: diamond, 60.0 mm wide and 60.0 mm high
    Line height: 11.0 mm, with an x-height of 5.0 mm
    Your largest nib that works is 1 mm.

    All in mm. Measure Top, Waist, Base and Bottom down from the top of the box
    around the shape, and Start from its left side.

    Line   Top  Waist  Base  Bottom  Start  Length  Words
       1  12.5   15.5  20.5    23.5   26.7     6.5  no
       2  24.5   27.5  32.5    35.5   22.0    16.0  no on
       3  36.5   39.5  44.5    47.5   26.7     6.5  on

    """
}

test "the guide has every word, in its lines or in its overflow" {
  card = Design { ..invitation(), chosen_nib: each(0.5, 1, 1.5, 2, 2.5, 50) }
  lines = guide_for(card).lines()
  table_start = lines.find_where(line => line.starts_with("Line  ")) else panic("no table")
  ruled = lines[table_start + 1..].flat_map(line => line.words().list().split_off(7))
  over =
    lines.filter(line => line.starts_with("OVERFLOW")).filter_map(line => line.cut_text(": ").1)
  expect (ruled + over).join(" ") == card.wording.replace("~", " ")
}

test "the guide warns of overflow and of sample widths" {
  var card = two_letters("no nonsense")
  card.shape = Shape { outline: :oval, width: 20, height: 20 }
  card.hand.borrows_sample = true
  expect guide_for(card).contains("""
    None of your nibs takes all of the words.
    OVERFLOW of 1 word with the 1 mm nib: nonsense
    Sample widths, and not yours, were used for: s e
    """)
}

test "the guide says how far the words are off center, from 1 mm up" {
  (card, top, bottom, fifth_line) = each(
    (tight_diamond("aaaaaaaaaa\nb"), "42.3", "65.3", "To fit, the words are 3.8 mm below center."),
    (tight_diamond("b\naaaaaaaaaa"), "34.7", "57.7", "To fit, the words are 3.8 mm above center."),
    (
      tight_diamond("aaaaaaaaaa\nb", 7.45),
      "39.5",
      "62.5",
      "To fit, the words are 1.0 mm below center.",
    ),
    (tight_diamond("aaaaaaaaaa\nb", 7.43), "39.4", "62.4", ""),
  )
  lines = guide_for(card).lines()
  [.., first, last] = lines else panic("there are two rows")
  expect first.words().get(1) == top and last.words().get(4) == bottom
  expect lines[4] == fifth_line
}

test "words that are 0.95 mm off center, either way, get no warning" {
  // The long line is 78.8 mm, and so has to stay 39.5 mm from each point of the diamond.
  (wording, top, bottom) =
    each(("aaaaaaaaaa\nb", "39.5", "62.5"), ("b\naaaaaaaaaa", "37.6", "60.6"))
  var card = tight_diamond(wording, 7.43)
  card.shape.height = 100.1
  lines = guide_for(card).lines()
  [.., first, last] = lines else panic("there are two rows")
  expect first.words().get(1) == top and last.words().get(4) == bottom
  expect lines[4] == ""
}

test "with no lines, nothing is off center" {
  printed = guide_for(tight_diamond("a".repeat(20)))
  expect printed.contains("OVERFLOW") and not printed.contains("center")
}

expect verdict(plan.make(two_letters("not now"))) == "These letters need a width: t w"

test "a line that's ruled from the printed numbers fits the shape and its words" (seed: u64) {
  card = Case.draw(seed)
  laid = layout.lay_out(card.shape(), card.pens(), card.words)
  var next_word = 0
  for row in line_table(laid).lines()[1..] {
    cells = row.words().list()
    [top, _, _, bottom, start, length] = cells[1..7].map(
      cell => cell.replace(".", "").to_int() else -1
    ) else panic("a row has six lengths")
    words = card.words[next_word..next_word + cells.size - 7]
    next_word += words.size

    expect cells[7..].join(" ") == words.map(word => word.text).join(" ")
    expect bottom - top == card.line_height() and length == card.length(words)
    expect card.has_box(top, start, length)
  }

  expect next_word + laid.overflow.size == card.words.size
}

test "with a large paragraph, each row names its own nib and is ruled for it" (seed: u64) {
  both = TwoNibs.draw_roomy(seed)
  words = both.card.words
  table = line_table(layout.lay_out(both.card.shape(), both.pens(), words))
  has_large = words.any(word => word.scale is :large)
  expect table.words().get(1) == if has_large { "Nib" } else { "Top" }
  if not has_large { return }

  var next_word = 0
  for row in table.lines()[1..] {
    cells = row.words().list()
    [top, waist, base, bottom, start, length] = cells[2..8].map(
      cell => cell.replace(".", "").to_int() else -1
    ) else panic("a row has six lengths")
    line = words[next_word..next_word + cells.size - 8]
    next_word += line.size

    card = both.at(line[0].scale)
    expect NibSize.read(cells[1])?.units == card.nib and cells[8..].join(" ") == text_of(line)
    expect waist - top == card.tenths(card.ascender) and base - waist == card.tenths(card.x_height)
    expect bottom - top == card.line_height() and length == card.length(line)
    expect card.has_box(top, start, length)
  }
}
