// The outline on the card, and how much room it has at each height.
//
// Positions are whole tenths of a millimeter from the top left corner of the box around the shape.
// The ruling guide prints the same unit, so nothing is rounded after a line is found to fit.
import json { Json }

pub type Millimeters = Decimal(1)

// Five meters is the most for which an oval's equation is exact in an Int.
pub type Side = Millimeters where 1 <= it <= 5000

pub type Outline = oval | arch | diamond
pub data Shape { outline: Outline, width: Side, height: Side }
pub Shape is Json

pub spec fn has_point(shape: Shape, x: Int, y: Int) -> Bool {
  is_in_box = 0 <= x <= shape.width.units and 0 <= y <= shape.height.units
  is_in_box and has_span(shape, (2 * x - shape.width.units).abs(), y)
}

// The textbook equation of each outline, for a centered span at height y. Lengths are measured
// across the whole shape and not from its center, which keeps them whole.
spec fn has_span(shape: Shape, span: Int, y: Int) -> Bool {
  w = shape.width.units
  h = shape.height.units
  curve = min(w, 2 * h)
  match shape.outline {
    :oval => in_ellipse(span, h - 2 * y, w, h)
    :arch => if 2 * y >= curve { span <= w } else { in_ellipse(span, curve - 2 * y, w, curve) }
    :diamond => span * h + (h - 2 * y).abs() * w <= w * h
  }
}

// (x / a)² + (y / b)² <= 1, multiplied out.
spec fn in_ellipse(x: Int, y: Int, a: Int, b: Int) -> Bool {
  x * x * (b * b) + y * y * (a * a) <= a * a * (b * b)
}

pub fn Shape.centered_start(self, length: Int) -> Int { (@width.units - length) / 2 }

// Returns how much more space there is above a block than below it, which is twice as far as it is
// below center.
pub fn Shape.lean(self, top: Int, bottom: Int) -> Int { top - (@height.units - bottom) }

// Returns how far down the shape it stops widening.
pub fn Shape.widest_at(self) -> Int {
  claim 0 <= result <= @height.units

  if @outline is :arch { min(@width.units.ceil_div(2), @height.units) } else { @height.units / 2 }
}

// From any point of a shape, a step up or down toward its widest part stays inside it.
pub proof fn narrows_outward(shape: Shape, x: Int, y: Int) {
  require has_point(shape, x, y)
  claim if y < shape.widest_at() { has_point(shape, x, y + 1) }
  claim if y > shape.widest_at() { has_point(shape, x, y - 1) }

  if y < shape.widest_at() { is_no_narrower(shape, x, y, y + 1) }
  if y > shape.widest_at() and shape.outline is not :arch { is_no_narrower(shape, x, y, y - 1) }
}

// An arch is at least as wide lower down, and the other shapes are nearer their middles.
proof fn is_no_narrower(shape: Shape, x: Int, y: Int, other: Int) {
  require has_point(shape, x, y), 0 <= other <= shape.height.units
  require if shape.outline is :arch {
    other >= y
  } else {
    (shape.height.units - 2 * other).abs() <= (shape.height.units - 2 * y).abs()
  }

  claim has_point(shape, x, other)

  w = shape.width.units
  h = shape.height.units
  curve = if shape.outline is :arch { min(w, 2 * h) } else { h }
  nearer_the_middle((2 * x - w).abs(), curve - 2 * other, curve - 2 * y, w, curve)
}

proof fn nearer_the_middle(x: Int, near: Int, far: Int, a: Int, b: Int) {
  claim if near.abs() <= far.abs() and in_ellipse(x, far, a, b) { in_ellipse(x, near, a, b) }
}

// Returns the distance from each side of the box to the outline at height y. It's more than half
// the width if the shape has no point there.
pub fn Shape.inset(self, y: Int) -> Int {
  require 0 <= y <= @height.units
  claim 0 <= result <= @width.units
  claim every x: Int {
    has_point(self, x, y) == (result <= x <= @width.units - result)
  }

  (@width.units - @chord(y) + 1) / 2
}

// Returns the greater of the insets at two heights, for the cost of working out one.
pub fn Shape.greater_inset(self, upper: Int, lower: Int) -> Int {
  require 0 <= upper <= lower <= @height.units
  claim 0 <= result <= @width.units
  claim every x: Int {
    (has_point(self, x, upper) and has_point(self, x, lower))
      == (result <= x <= @width.units - result)
  }

  is_upper_narrower = @outline is :arch or upper + lower <= @height.units
  (narrower, wider) = if is_upper_narrower { (upper, lower) } else { (lower, upper) }
  prove every x: Int {
    if has_point(self, x, narrower) { has_point(self, x, wider) }
  } by {
    is_no_narrower(self, x, narrower, wider)
  }

  @inset(narrower)
}

// Returns the shape's width at height y, rounded down.
fn Shape.chord(self, y: Int) -> Int {
  require 0 <= y <= @height.units
  claim 0 <= result <= @width.units
  claim every span: Int {
    if span >= 0 { has_span(self, span, y) == (span <= result) }
  }

  width = @width.units
  height = @height.units
  match @outline {
    :oval => ellipse_chord(width, height, y)
    :arch => {
      // The top is a half circle, flattened if the arch is too low for one.
      curve_height = min(width, 2 * height)
      if 2 * y >= curve_height { width } else { ellipse_chord(width, curve_height, y) }
    }
    :diamond => diamond_chord(width, height, y)
  }
}

fn diamond_chord(width: Int, height: Int, y: Int) -> Int {
  require 1 <= width <= 50_000, 1 <= height <= 50_000, 0 <= y <= height
  claim 0 <= result <= width
  claim every span: Int {
    (span * height + (height - 2 * y).abs() * width <= width * height) == (span <= result)
  }

  width * (height - (height - 2 * y).abs()) / height
}

fn ellipse_chord(width: Int, height: Int, y: Int) -> Int {
  require 1 <= width <= 50_000, 1 <= height <= 50_000, 0 <= y <= height
  claim 0 <= result <= width
  claim every span: Int {
    if span >= 0 {
      in_ellipse(span, height - 2 * y, width, height) == (span <= result)
    }
  }

  rise = height - 2 * y
  scaled = width * width * (height * height - rise * rise)
  square = scaled / (height * height)
  chord = square.isqrt()
  prove 0 <= square <= width * width
  prove every span: Int {
    (span * span * (height * height) <= scaled) == (span * span <= square)
  }

  chord
}
