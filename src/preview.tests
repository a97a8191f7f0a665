import ./design { Design }
import ./samples { plan_for, two_letters, wide_comma }

fn picture(shape: Shape, size: (Int, Int)) -> List<Text> {
  var frame = Frame.new(size)
  draw_outline(edit frame, shape)
  frame.text().lines().map(line => "{line}")
}

test "an arch is drawn to scale, with its foot" {
  expect picture(Shape { outline: :arch, width: 40, height: 40 }, (12, 5)) == [
    "  ⡠⠒⠉⠉⠉⠉⠒⢄",
    " ⡜        ⢣",
    " ⡇        ⢸",
    " ⡇        ⢸",
    " ⣇⣀⣀⣀⣀⣀⣀⣀⣀⣸",
  ]
}

test "any shape can be drawn in any frame" (shape: Shape, columns: u8, rows: u8) {
  expect picture(shape, (columns, rows)).size <= rows
}

fn layout_picture(card: Design, size: (Int, Int)) -> List<Text> {
  var frame = Frame.new(size)
  draw_layout(edit frame, plan_for(card).layout)
  frame.text().lines().map(line => "{line}")
}

fn small_diamond() -> Design {
  Design {
    ..two_letters("no\nno~on\non"),
    shape: Shape { outline: :diamond, width: 60, height: 60 },
  }
}

test "the words are shown where their lines are" {
  expect layout_picture(small_diamond(), (14, 7)) == [
    "     ⡠⠊⠑⢄",
    "   ⡠⠊    ⠑⢄",
    " ⡠⠊   no   ⠑⢄",
    "⢎   no on    ⡱",
    " ⠑⢄   on   ⡠⠊",
    "   ⠑⢄    ⡠⠊",
    "     ⠑⢄⡠⠊",
  ]
}

test "lines that are too close for a row each are drawn as strokes" {
  expect layout_picture(small_diamond(), (8, 3)) == ["  ⡠⢊⠑⢄", " ⢎ ⠤⠄ ⡱", "  ⠑⢌⡠⠊"]
}

fn large_in_middle() -> Design { Design { ..small_diamond(), wording: "no\n^no~on\non" } }

test "a large line's row is pointed at, and its ^ isn't shown" {
  expect layout_picture(large_in_middle(), (16, 7)) == [
    "      ⡠⠊⠑⢄",
    "    ⡠⠊ no ⠑⢄",
    "  ⡠⠊        ⠑⢄",
    "▸⢎   no on    ⡱◂",
    "  ⠑⢄        ⡠⠊",
    "    ⠑⢄ on ⡠⠊",
    "      ⠑⢄⡠⠊",
  ]
}

test "a large line's stroke is thicker" {
  expect layout_picture(large_in_middle(), (8, 3)) == ["  ⡠⠪⠑⢄", "▸⢎⣤⣤⣤⡄⡱◂", "  ⠑⢔⡠⠊"]
}

test "a layout can be drawn in any frame" (columns: u8, rows: u8) {
  expect layout_picture(each(samples.invitation(), samples.large_names()), (columns, rows)).size
    <= rows
}

test "a line that hangs is shown where the guide has it" {
  // A column is 5 mm, and the line moves 20.2 mm.
  expect layout_picture(wide_comma("Ann,", 0), (28, 10))[5] == "⡇           Ann,           ⢸"
  expect layout_picture(wide_comma("Ann,"), (28, 10))[5] == "⡇               Ann,       ⢸"
}

test "a stroke that hangs moves too" {
  expect layout_picture(wide_comma("Ann,\nAnn,", 0), (14, 5))[2] == "⡇   ⣉⣉⣉⣉⣉⡁   ⢸"
  expect layout_picture(wide_comma("Ann,\nAnn,"), (14, 5))[2] == "⡇     ⣉⣉⣉⣉⣉⡁ ⢸"
}

test "the words of a line that hangs are cut before they reach the outline" {
  var card = wide_comma("{"i".repeat(20)},")
  card.hand.widths["i"] = 0.1
  expect layout_picture(card, (28, 10))[5] == "⡇         iiiiiiiiiiiiiiii…⢸"
}

// Returns the first column of the frame's one highlight, and the column after its last.
fn highlight(frame: Frame) -> (Int, Int) {
  for runs in frame.runs() {
    at = runs.find_where(run => run.style.reverse) else continue
    left = runs[..at].sum(run => unicode.display_width(run.text))
    return (left, left + unicode.display_width(runs[at].text))
  }

  panic("nothing is highlighted")
}

test "at any scale, a highlight is as near its line's ends as columns allow" {
  // The longer wording stops at the side of the arch.
  var card = wide_comma(each("Ann,", "{"a".repeat(24)},"), each(0, 1, 30, 100))
  card.shape.outline = :arch
  card.shape.height = 200
  laid = plan_for(card).layout
  columns = each(10..90)
  var frame = Frame.new((columns, columns))
  draw_layout(edit frame, laid)

  // A column is 1400 in these units. The middle may be off by one, and the length by half.
  (left, right) = highlight(frame)
  line = laid.lines[0]
  expect ((left + right) * 1400 - (2 * line.start + line.length) * columns).abs() <= 2 * 1400
  expect ((right - left) * 1400 - line.length * columns).abs() <= 700
}
