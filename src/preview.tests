fn picture(shape: Shape, size: (Int, Int)) -> List<Text> {
  var frame = Frame.new(size)
  draw(edit frame, shape)
  frame.text().lines().map(line => "{line}")
}

test "an arch is drawn to scale, with its foot" {
  expect picture(Shape { outline: :arch, width: 40, height: 40 }, (12, 5)) == [
    "  ⡠⠒⠉⠉⠉⠉⠒⢄",
    " ⡜        ⢣",
    " ⡇        ⢸",
    " ⡇        ⢸",
    " ⣇⣀⣀⣀⣀⣀⣀⣀⣀⣸",
  ]
}

test "any shape can be drawn in any frame" (shape: Shape, columns: u8, rows: u8) {
  expect picture(shape, (columns, rows)).size <= rows
}
