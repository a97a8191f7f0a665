fn shape_of(outline: Outline, width: Side, height: Side) -> Shape {
  Shape { outline, width, height }
}

test "an oval is widest in the middle, and a point at each end" {
  oval = shape_of(:oval, 100, 50)
  expect [0, 50, 250, 450, 500].map(y => oval.inset(y)) == [500, 200, 0, 200, 500]
}

test "an arch is a half circle on straight sides" {
  arch = shape_of(:arch, 100, 150)
  expect [0, 100, 200, 500, 1500].map(y => arch.inset(y)) == [500, 200, 100, 0, 0]
}

test "a low arch is half of an oval" {
  arch = shape_of(:arch, 100, 25)
  expect [0, 50, 250].map(y => arch.inset(y)) == [500, 200, 0]
}

test "a diamond has straight edges" {
  diamond = shape_of(:diamond, 100, 50)
  expect [0, 125, 250, 375, 500].map(y => diamond.inset(y)) == [500, 250, 0, 250, 500]
}

test "the largest and the thinnest shapes can be measured at every height" {
  shape = shape_of(each(Outline.all), each(1, 5000), each(1, 5000))
  for y in 0..=shape.height.units { expect shape.inset(y) <= shape.width.units / 2 }
}
