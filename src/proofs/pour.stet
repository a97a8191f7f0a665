// Why pouring from every top finds the most words that any arrangement can take.
//
// Suppose that pouring could leave a line blank and carry on. It would then never be behind any
// other arrangement on the same lines. But a blank line only helps if the shape is wider further
// down, and then the lines above it could all move down by one. So blank lines gain nothing.
part of pour

// The end of the longest line at `top` that starts with this word, or `first` if there's none.
spec fn line_end(sheet: Sheet, top: Int, first: Int) -> Int {
  claim result == first or can_hold(sheet, top, first, result)
  claim result >= first
  claim every end in first..=sheet.words.size {
    if can_hold(sheet, top, first, end) { end <= result }
  }

  last_end(sheet, top, first, sheet.words.size)
}

spec fn last_end(sheet: Sheet, top: Int, first: Int, limit: Int) -> Int {
  decreases limit - first
  claim result == first or can_hold(sheet, top, first, result)
  claim result >= first
  claim every end in first..=limit {
    if can_hold(sheet, top, first, end) { end <= result }
  }

  if limit <= first { return first }
  if can_hold(sheet, top, first, limit) { limit } else { last_end(sheet, top, first, limit - 1) }
}

// How many words are on this many lines, if each is filled in turn and any may be left blank.
spec fn poured(sheet: Sheet, top: Int, rows: Int) -> Int {
  claim result >= 0

  if rows <= 0 { return 0 }
  line_end(sheet, top + (rows - 1) * sheet.pen.pitch(), poured(sheet, top, rows - 1))
}

spec fn is_stuck(sheet: Sheet, top: Int, row: Int) -> Bool {
  row >= 0 and poured(sheet, top, row + 1) == poured(sheet, top, row)
}

// Whether pouring from this top comes to a blank line, with no more than `count` words above it.
spec fn stops_by(sheet: Sheet, top: Int, count: Int) -> Bool {
  any row: Int {
    is_stuck(sheet, top, row) and poured(sheet, top, row) <= count
  }
}

proof fn shorter_fits(sheet: Sheet, top: Int, short: Int, long: Int) {
  require 0 <= short <= long, takes_length(sheet.shape, sheet.pen, top, long)
  claim takes_length(sheet.shape, sheet.pen, top, short)

  prove sheet.has_line_at(top) and long <= sheet.room(top)
}

proof fn fits_between(sheet: Sheet, length: Int, upper: Int, top: Int, lower: Int) {
  require upper <= top <= lower
  require takes_length(sheet.shape, sheet.pen, upper, length)
  require takes_length(sheet.shape, sheet.pen, lower, length)
  claim takes_length(sheet.shape, sheet.pen, top, length)

  (start, height) = ((sheet.shape.width.units - length) / 2, sheet.pen.line_height())
  shape.has_no_waist(sheet.shape, start, upper, top, lower)
  shape.has_no_waist(sheet.shape, start + length, upper, top, lower)

  // The same goes for the bottom of the letters.
  shape.has_no_waist(sheet.shape, start, upper + height, top + height, lower + height)

  // This is the last of the line's four corners.
  shape.has_no_waist(sheet.shape, start + length, upper + height, top + height, lower + height)
}

// A line that starts at a later word can get at least as far.
proof fn head_start(sheet: Sheet, top: Int, first: Int, end: Int, later: Int) {
  require first <= later, end == first or can_hold(sheet, top, first, end)
  claim end <= line_end(sheet, top, later)

  if later < end {
    shorter_fits(
      sheet,
      top,
      length_of(sheet.words[later..end], sheet.pen),
      length_of(sheet.words[first..end], sheet.pen),
    )
  }
}

// Line for line, pouring is never behind another arrangement with the same top.
proof fn pouring_keeps_up(sheet: Sheet, block: Block, rows: Int) {
  require is_sound(sheet, block), 0 <= rows <= block.line_count()
  claim block.breaks[rows] <= poured(sheet, block.top, rows)

  if rows > 0 {
    pouring_keeps_up(sheet, block, rows - 1)
    top = block.top + (rows - 1) * sheet.pen.pitch()
    head_start(
      sheet,
      top,
      block.breaks[rows - 1],
      block.breaks[rows],
      poured(sheet, block.top, rows - 1),
    )
  }
}

proof fn more_rows_take_more(sheet: Sheet, top: Int, few: Int, many: Int) {
  require few <= many
  decreases many - few
  claim poured(sheet, top, few) <= poured(sheet, top, many)

  if few < many { more_rows_take_more(sheet, top, few, many - 1) }
}

// Whether a line of this length is too long at `limit`, but fits further down.
spec fn widens_until(sheet: Sheet, limit: Int, length: Int, lower: Int) -> Bool {
  length >= 0
    and limit <= lower
    and takes_length(sheet.shape, sheet.pen, lower, length)
    and not takes_length(sheet.shape, sheet.pen, limit, length)
}

// Where the shape is still widening, moving all of the lines down by one loses no words.
proof fn lower_takes_more(sheet: Sheet, top: Int, rows: Int, limit: Int, length: Int, lower: Int) {
  require widens_until(sheet, limit, length, lower), top + rows * sheet.pen.pitch() <= limit
  claim poured(sheet, top, rows) <= poured(sheet, top + sheet.pen.pitch(), rows)

  if rows > 0 {
    lower_takes_more(sheet, top, rows - 1, limit, length, lower)
    pitch = sheet.pen.pitch()
    line_top = top + (rows - 1) * pitch
    (first, end) = (poured(sheet, top, rows - 1), poured(sheet, top, rows))
    if end > first {
      own = length_of(sheet.words[first..end], sheet.pen)
      if own >= length {
        // This can't happen, since `length` would then fit at the limit.
        shorter_fits(sheet, line_top, length, own)
        fits_between(sheet, length, line_top, limit, lower)
      } else {
        // The line fits where it is and at `lower`, and so on the next line too.
        shorter_fits(sheet, lower, own, length)
        fits_between(sheet, own, line_top, line_top + pitch, lower)
      }
    }

    head_start(sheet, line_top + pitch, first, end, poured(sheet, top + pitch, rows - 1))
  }
}

// Past a blank line, either no more words fit, or starting a line lower does as well.
proof fn blank_line_closes(sheet: Sheet, top: Int, blank: Int, rows: Int) {
  require is_stuck(sheet, top, blank), blank < rows
  claim poured(sheet, top, rows) == poured(sheet, top, blank)
    or poured(sheet, top, rows) <= poured(sheet, top + sheet.pen.pitch(), rows - 1)

  if rows > blank + 1 {
    blank_line_closes(sheet, top, blank, rows - 1)
    pitch = sheet.pen.pitch()
    line_top = top + (rows - 1) * pitch
    (first, end) = (poured(sheet, top, rows - 1), poured(sheet, top, rows))
    lower_first = poured(sheet, top + pitch, rows - 2)
    if first == poured(sheet, top, blank) and end > first {
      // The blank line couldn't hold the words that this lower one does.
      prove not can_hold(sheet, top + blank * pitch, first, end)
      lower_takes_more(
        sheet,
        top,
        blank,
        top + blank * pitch,
        length_of(sheet.words[first..end], sheet.pen),
        line_top,
      )
      more_rows_take_more(sheet, top + pitch, blank, rows - 2)
    }

    if first <= lower_first { head_start(sheet, line_top, first, end, lower_first) }
  }
}

proof fn skipping_gains_nothing(sheet: Sheet, most: Int, top: Int, rows: Int) {
  require most >= 0, every tried in 0..sheet.shape.height.units { stops_by(sheet, tried, most) }
  claim poured(sheet, top, rows) <= most

  if rows > 0 {
    skipping_gains_nothing(sheet, most, top + sheet.pen.pitch(), rows - 1)

    prove every blank: Int {
      if is_stuck(sheet, top, blank) and poured(sheet, top, blank) <= most {
        poured(sheet, top, rows) <= most
      }
    } by {
      if rows <= blank {
        more_rows_take_more(sheet, top, rows, blank)
      } else {
        blank_line_closes(sheet, top, blank, rows)
      }
    }
  }
}
