import json
import ./design { Design }
import ./jobs { Job }
import ./model { Case }
import ./samples {
  even_letters, guide_for, invitation, large_names, note, plan_for, punctuated, tight_diamond,
  two_letters, wide_comma,
}
import ./shape { Shape }
import ./two_nibs { TwoNibs }

test "the guide gives each line's heights, start and length" {
  shape = Shape { outline: :diamond, width: 60, height: 60 }
  expect guide_for(Design { ..two_letters("no\nno~on\non"), shape }) == """
    Ruling guide for the 1 mm nib
    Shape: diamond, 60.0 mm wide and 60.0 mm high
    Line height: 11.0 mm, with an x-height of 5.0 mm
    Your largest nib that works is 1 mm.

    All in mm. Measure Top, Waist, Base and Bottom down from the top of the box
    around the shape, and Start from its left side.

    Line   Top  Waist  Base  Bottom  Start  Length  Words
       1  12.5   15.5  20.5    23.5   26.7     6.5  no
       2  24.5   27.5  32.5    35.5   22.0    16.0  no on
       3  36.5   39.5  44.5    47.5   26.7     6.5  on

    """
}

test "the guide has every word, in its lines or in its overflow" {
  card = Design { ..invitation(), chosen_nib: each(0.5, 1, 1.5, 2, 2.5, 50) }
  lines = guide_for(card).lines()
  table_start = lines.find_where(line => line.starts_with("Line  ")) else panic("no table")
  ruled = lines[table_start + 1..].flat_map(line => line.words().list().split_off(7))
  over =
    lines.filter(line => line.starts_with("OVERFLOW")).filter_map(line => line.cut_text(": ").1)
  expect (ruled + over).join(" ") == card.wording.replace("~", " ")
}

test "the guide warns of overflow and of sample widths" {
  var card = two_letters("no nonsense")
  card.shape = Shape { outline: :oval, width: 20, height: 20 }
  card.hand.borrows_sample = true
  expect guide_for(card).contains("""
    None of your nibs takes all of the words.
    OVERFLOW of 1 word with the 1 mm nib: nonsense
    Sample widths, and not yours, were used for: s e
    """)
}

test "the guide says how far the words are off center, from 1 mm up" {
  (card, top, bottom, fifth_line) = each(
    (tight_diamond("aaaaaaaaaa\nb"), "42.3", "65.3", "To fit, the words are 3.8 mm below center."),
    (tight_diamond("b\naaaaaaaaaa"), "34.7", "57.7", "To fit, the words are 3.8 mm above center."),
    (
      tight_diamond("aaaaaaaaaa\nb", 7.45),
      "39.5",
      "62.5",
      "To fit, the words are 1.0 mm below center.",
    ),
    (tight_diamond("aaaaaaaaaa\nb", 7.43), "39.4", "62.4", ""),
  )
  lines = guide_for(card).lines()
  [.., first, last] = lines else panic("there are two rows")
  expect first.words().get(1) == top and last.words().get(4) == bottom
  expect lines[4] == fifth_line
}

test "words that are 0.95 mm off center, either way, get no warning" {
  // The long line is 78.8 mm, and so has to stay 39.5 mm from each point of the diamond.
  (wording, top, bottom) =
    each(("aaaaaaaaaa\nb", "39.5", "62.5"), ("b\naaaaaaaaaa", "37.6", "60.6"))
  var card = tight_diamond(wording, 7.43)
  card.shape.height = 100.1
  lines = guide_for(card).lines()
  [.., first, last] = lines else panic("there are two rows")
  expect first.words().get(1) == top and last.words().get(4) == bottom
  expect lines[4] == ""
}

test "with no lines, nothing is off center" {
  printed = guide_for(tight_diamond("a".repeat(20)))
  expect printed.contains("OVERFLOW") and not printed.contains("center")
}

expect verdict(plan.make(two_letters("not now"))) == "These letters need a width: t w"

test "a line that's ruled from the printed numbers fits the shape and its words" (seed: u64) {
  card = Case.draw(seed)
  laid = layout.lay_out(card.shape(), card.pens(), card.words)
  var next_word = 0
  for row in line_table(laid).lines()[1..] {
    cells = row.words().list()
    [top, _, _, bottom, start, length] = cells[1..7].map(
      cell => cell.replace(".", "").to_int() else -1
    ) else panic("a row has six lengths")
    words = card.words[next_word..next_word + cells.size - 7]
    next_word += words.size

    expect cells[7..].join(" ") == words.map(word => word.text).join(" ")
    expect bottom - top == card.line_height() and length == card.length(words)
    expect card.has_box(top, start, length)
  }

  expect next_word + laid.overflow.size == card.words.size
}

test "with a large paragraph, each row names its own nib and is ruled for it" (seed: u64) {
  both = TwoNibs.draw_roomy(seed)
  words = both.card.words
  table = line_table(layout.lay_out(both.card.shape(), both.pens(), words))
  has_large = words.any(word => word.scale is :large)
  expect table.words().get(1) == if has_large { "Nib" } else { "Top" }
  if not has_large { return }

  var next_word = 0
  for row in table.lines()[1..] {
    cells = row.words().list()
    [top, waist, base, bottom, start, length] = cells[2..8].map(
      cell => cell.replace(".", "").to_int() else -1
    ) else panic("a row has six lengths")
    line = words[next_word..next_word + cells.size - 8]
    next_word += line.size

    card = both.at(line[0].scale)
    expect NibSize.read(cells[1])?.units == card.nib and cells[8..].join(" ") == text_of(line)
    expect waist - top == card.tenths(card.ascender) and base - waist == card.tenths(card.x_height)
    expect bottom - top == card.line_height() and length == card.length(line)
    expect card.has_box(top, start, length)
  }
}

test "the names are ruled for the partner nib" {
  expect guide_for(large_names()) == """
    Ruling guide for the 1 mm nib
    Shape: oval, 140.0 mm wide and 100.0 mm high
    Line height: 11.0 mm, with an x-height of 5.0 mm
    Large lines: 1.5 mm nib, 16.5 mm high, with an x-height of 7.5 mm
    Your largest nib that works is 1 mm.

    All in mm. Measure Top, Waist, Base and Bottom down from the top of the box
    around the shape, and Start from its left side.

    Line  Nib   Top  Waist  Base  Bottom  Start  Length  Words
       1    1  14.0   17.0  22.0    25.0   22.7    94.5  Together with their families
       2  1.5  26.5   31.0  38.5    43.0   52.7    34.5  Ann Lee
       3    1  44.5   47.5  52.5    55.5   65.0    10.0  and
       4  1.5  57.0   61.5  69.0    73.5   44.8    50.3  Tom Okafor
       5    1  75.0   78.0  83.0    86.0   25.0    90.0  invite you to their wedding

    """
}

// Returns the cells below one of the table's headings.
fn column(printed: Str, heading: Str) -> Text {
  table = printed.split_text("\n\n").last() else panic("there's always a part")
  cells = table.lines().map(line => line.words().list())
  at = cells[0].find(heading) else panic("there's no such column")
  cells[1..].map(row => row[at]).join(" ")
}

test "a greater ratio takes a larger partner" {
  var card = large_names()
  card.hand.spacing.large_times = 1.51
  expect column(guide_for(card), "Nib") == "0.75 1.5 0.75 1.5 0.75"
  expect column(guide_for(card), "Top") == "17.9 27.8 45.8 55.7 73.7"

  card.hand.spacing.large_times = 2.01
  expect column(guide_for(card), "Nib") == "0.75 2 0.75 2 0.75"
  expect column(guide_for(card), "Top") == "11.4 21.8 45.8 56.2 80.2"
}

// Returns the words of each line, with a slash between lines.
fn breaks(card: Design) -> Text {
  plan_for(card).layout.lines.map(line => text_of(line.words)).join(" / ")
}

test "no-break spaces from an email don't join its paragraphs" {
  wording = "Please join{each("", "\u{a0}")}\n^Ann~Lee\n\u{a0}\nfor tea"
  card = Design { ..invitation(), wording }
  printed = guide_for(card)
  expect breaks(card) == "Please join / Ann Lee / for tea"
  expect column(printed, "Nib") == "1.5 2.5 1.5"
  expect column(printed, "Top") == "17.2 36.2 66.2"
  expect column(printed, "Start") == "46.0 38.7 54.2"
}

fn two_nib_diamond(wording: Str) -> Design {
  Design { ..tight_diamond(wording, 5), nibs: [1, 1.5] }
}

test "a large paragraph breaks into lines like any other" {
  printed = guide_for(two_nib_diamond("b\n^aaaaa aaaaa\nb"))
  expect column(printed, "Nib") == "1 1.5 1.5 1"
  expect column(printed, "Top") == "20.2 32.7 50.7 68.7"
  expect column(printed, "Length") == "3.0 40.5 40.5 3.0"
}

test "a large paragraph overflows without its ^" {
  printed = guide_for(two_nib_diamond("b\n^aaaaa~aaaaa\nb"))
  expect printed.contains("""
    Large lines: 1.5 mm nib, 16.5 mm high, with an x-height of 7.5 mm
    None of your nibs takes all of the words.
    OVERFLOW of 3 words with the 1 mm nib: aaaaa aaaaa b

    """)
  expect column(printed, "Top") == "44.5" and column(printed, "Words") == "b"
}

test "a block of both sizes is moved if it has to be, with a warning" {
  printed = guide_for(two_nib_diamond("^aaaaaaaaaa\nb"))
  expect column(printed, "Top") == "40.9 58.9" and column(printed, "Bottom") == "57.4 69.9"
  expect column(printed, "Length") == "81.8 3.0"
  expect printed.lines()[5] == "To fit, the words are 5.4 mm below center."
  expect guide_for(two_nib_diamond("b\n^aaaaaaaaaa")).contains("are 5.4 mm above center.")
}

test "words that only fit with the spare tenth above them are still centered" {
  (wording, shape, expected, tops) = each(
    (
      invitation().wording,
      Shape { outline: :oval, width: 84, height: 143 },
      "Together / with their / families Ann Lee / and Tom Okafor / invite you / to their / wedding",
      "9.3 27.3 45.3 63.3 81.3 99.3 117.3",
    ),
    (
      "Mr and Mrs Lee invite you to tea",
      Shape { outline: :diamond, width: 80, height: 108 },
      "Mr / and Mrs / Lee invite / you to / tea",
      "9.8 27.8 45.8 63.8 81.8",
    ),
    (
      "Please join\n^Ann~Lee\nat home for tea",
      Shape { outline: :oval, width: 87, height: 100 },
      "Please join / Ann Lee / at home for / tea",
      "8.3 27.3 57.3 75.3",
    ),
  )
  card = Design { ..invitation(), wording, shape }
  printed = guide_for(card)
  expect breaks(card) == expected and column(printed, "Top") == tops
  expect printed.starts_with("Ruling guide for the 1.5 mm nib\n") and not printed.contains("center")
}

test "a wording that's all large is still named for the ordinary nib" {
  printed = guide_for(even_letters("^Ann"))
  expect printed.starts_with("Ruling guide for the 1.5 mm nib\n")
  expect printed.contains("Your largest nib that works is 1.5 mm.")
  expect printed.ends_with("\n   1  2.5  36.2   43.7  56.2    63.7   57.5    25.0  Ann\n")
}

test "a nib only needs a partner if a paragraph is large" {
  card = Design { ..large_names(), nibs: [0.75] }
  expect verdict(plan.make(card)) == "The 0.75 mm nib needs a partner of at least 1.13 mm."

  printed = guide_for(Design { ..card, wording: card.wording.replace("^", "") })
  expect printed.contains("Your largest nib that works is 0.75 mm.")
  expect not printed.contains("Nib") and not printed.contains("Large lines")
}

test "the partner that's needed may be wider than any nib can be" {
  var card = Design { ..large_names(), nibs: [100] }
  card.hand.spacing.large_times = 10
  expect verdict(plan.make(card)) == "The 100 mm nib needs a partner of at least 1000 mm."
}

test "a ^ that doesn't make a paragraph large needs a width" {
  card = even_letters(each("to ^Ann", "^ Ann", "^^Ann", "to~\n^Ann"))
  expect verdict(plan.make(card)) == "These letters need a width: ^"
}

fn starts(card: Design) -> Text { column(guide_for(card), "Start") }

test "a line that ends with punctuation moves right by half of the share that hangs" {
  expect starts(note(0)) == "56.0 55.0 56.0" and starts(note(100)) == "56.7 55.0 56.7"
  expect starts(note(50)) == "56.3 55.0 56.3"
  expect starts(note(14)) == "56.1 55.0 56.1" and starts(note(13)) == "56.0 55.0 56.0"

  printed = guide_for(note(each(0, 100)))
  expect column(printed, "Top") == "32.5 44.5 56.5"
  expect column(printed, "Length") == "28.0 30.0 28.0"
}

test "punctuation hangs in its own line's nib" {
  wording = "Dear\n^Ann,\nwelcome;"
  printed = guide_for(punctuated(wording))
  expect column(printed, "Nib") == "1 1.5 1" and column(printed, "Length") == "13.5 17.3 25.5"
  expect column(printed, "Start") == "63.2 62.4 57.9"
  expect starts(punctuated(wording, 0)) == "63.2 61.3 57.2"
}

test "the punctuation's width isn't rounded before the move is" {
  // It's 2.25 mm. As 2.3 the first line would move 0.8 mm, and as 2.2 the second would move 0.7.
  expect starts(punctuated("^Ann,", 71)) == "62.0" and starts(punctuated("^Ann,", 72)) == "62.1"
}

test "only the run of punctuation that ends the last word hangs, and not if it's the whole word" {
  wording = "and~so...\nMr.~Lee\nwait~...\nhello!\nsoon.)\nnote:"
  expect starts(punctuated(wording, 0)) == "58.0 59.5 59.7 60.7 61.7 62.5"
  expect starts(punctuated(wording)) == "60.2 59.5 59.7 60.7 61.7 63.2"
}

test "punctuation hangs at the breaks that the editor chooses, and not within a line" {
  var card = Design { ..punctuated("Love is patient, love is kind."), chosen_nib: 1.5 }
  expect starts(card) == "52.7 38.5 52.7"
  expect guide_for(card).contains(each("  Love is\n", "  patient, love\n", "  is kind.\n"))
  card.hand.hang_percent = 0
  expect starts(card) == "52.7 38.5 51.6"

  // Each of these is 71 mm long, so they can't share a line.
  expect starts(punctuated("{"a".repeat(20)}, ".repeat(2))) == "35.2 35.2"
}

test "a wide comma moves its line a long way, and brings no warning" {
  expect starts(wide_comma("Ann,", 0)) == "44.7"
  expect column(guide_for(wide_comma("Ann,")), "Length") == "50.5"
  expect guide_for(wide_comma("Ann,")) == guide_for(wide_comma("Ann,", 0)).replace("44.7", "64.9")
}

test "a line stops at the outline, however much may hang" {
  // At the top of this 11.5 mm line, the diamond has just the middle half of its width.
  var card = punctuated("Ann,")
  (tenths, centered, hung) = each((232, "5.8", "5.9"), (240, "6.2", "6.5"), (280, "8.2", "8.9"))
  card.shape = Shape { outline: :diamond, width: Millimeters.units(tenths), height: 22 }
  expect starts(card) == hung
  card.hand.hang_percent = 0
  expect starts(card) == centered
}

test "a line that fills its row stays where it is" {
  shape = Shape { outline: :arch, width: 11.5, height: 100 }
  expect starts(Design { ..punctuated("Ann,"), shape }) == "0.0"
}

// Returns the guide with its Start column left out.
fn without_starts(printed: Str) -> Text {
  [summary, advice, table] = printed.split_text("\n\n").list() else panic("a guide has three parts")
  var cells = table.lines().map(line => line.words().list())
  at = cells[0].find("Start") else panic("there's no such column")
  for edit row in cells { _ = row.remove(at) }
  "{summary}\n{advice}\n{cells.map(row => row.join(" ")).join("\n")}"
}

test "apart from its Starts, a guide is the same however much hangs" (seed: u64) {
  var card = json.decode_saved<Design>(Job.draw(seed).json())
  card.hand.hang_percent = 0
  centered = guide_for(card)
  card.hand.hang_percent = each(37, 100)
  expect without_starts(guide_for(card)) == without_starts(centered)
}
