import ./design { Design }
import ./plan
import ./samples { two_letters }

fn picture(shape: Shape, size: (Int, Int)) -> List<Text> {
  var frame = Frame.new(size)
  draw_outline(edit frame, shape)
  frame.text().lines().map(line => "{line}")
}

test "an arch is drawn to scale, with its foot" {
  expect picture(Shape { outline: :arch, width: 40, height: 40 }, (12, 5)) == [
    "  ⡠⠒⠉⠉⠉⠉⠒⢄",
    " ⡜        ⢣",
    " ⡇        ⢸",
    " ⡇        ⢸",
    " ⣇⣀⣀⣀⣀⣀⣀⣀⣀⣸",
  ]
}

test "any shape can be drawn in any frame" (shape: Shape, columns: u8, rows: u8) {
  expect picture(shape, (columns, rows)).size <= rows
}

fn layout_picture(card: Design, size: (Int, Int)) -> List<Text> {
  :planned(made) = plan.make(card) else panic("there's no plan")
  var frame = Frame.new(size)
  draw_layout(edit frame, made.layout)
  frame.text().lines().map(line => "{line}")
}

fn small_diamond() -> Design {
  Design {
    ..two_letters("no\nno~on\non"),
    shape: Shape { outline: :diamond, width: 60, height: 60 },
  }
}

test "the words are shown where their lines are" {
  expect layout_picture(small_diamond(), (14, 7)) == [
    "     ⡠⠊⠑⢄",
    "   ⡠⠊    ⠑⢄",
    " ⡠⠊   no   ⠑⢄",
    "⢎   no on    ⡱",
    " ⠑⢄   on   ⡠⠊",
    "   ⠑⢄    ⡠⠊",
    "     ⠑⢄⡠⠊",
  ]
}

test "lines that are too close for a row each are drawn as strokes" {
  expect layout_picture(small_diamond(), (8, 3)) == ["  ⡠⢊⠑⢄", " ⢎ ⠤⠄ ⡱", "  ⠑⢌⡠⠊"]
}

fn large_in_middle() -> Design { Design { ..small_diamond(), wording: "no\n^no~on\non" } }

test "a large line's row is pointed at, and its mark isn't shown" {
  expect layout_picture(large_in_middle(), (16, 7)) == [
    "      ⡠⠊⠑⢄",
    "    ⡠⠊ no ⠑⢄",
    "  ⡠⠊        ⠑⢄",
    "▸⢎   no on    ⡱◂",
    "  ⠑⢄        ⡠⠊",
    "    ⠑⢄ on ⡠⠊",
    "      ⠑⢄⡠⠊",
  ]
}

test "a large line's stroke is thicker" {
  expect layout_picture(large_in_middle(), (8, 3)) == ["  ⡠⠪⠑⢄", "▸⢎⣤⣤⣤⡄⡱◂", "  ⠑⢔⡠⠊"]
}

test "a layout can be drawn in any frame" (columns: u8, rows: u8) {
  expect layout_picture(each(samples.invitation(), samples.large_names()), (columns, rows)).size
    <= rows
}
