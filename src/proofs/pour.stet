// Why pouring from every top finds the most words that any arrangement can take.
//
// Suppose that pouring could leave extra space above any line. It would then never be behind
// another arrangement. But such a space only helps where the shape is still widening, and there the
// lines above it could all move down to close it. So it gains nothing over starting lower.
part of pour

// The end of the longest line at `top` that starts with this word, or `first` if there's none.
spec fn line_end(sheet: Sheet, top: Int, first: Int) -> Int {
  claim result == first or can_hold(sheet, top, first, result)
  claim result >= first
  claim every end in first..=sheet.words.size {
    if can_hold(sheet, top, first, end) { end <= result }
  }

  last_end(sheet, top, first, sheet.words.size)
}

spec fn last_end(sheet: Sheet, top: Int, first: Int, limit: Int) -> Int {
  decreases limit - first
  claim result == first or can_hold(sheet, top, first, result)
  claim result >= first
  claim every end in first..=limit {
    if can_hold(sheet, top, first, end) { end <= result }
  }

  if limit <= first { return first }
  if can_hold(sheet, top, first, limit) { limit } else { last_end(sheet, top, first, limit - 1) }
}

spec fn next_top(sheet: Sheet, top: Int, end: Int) -> Int {
  top + pitch_at(sheet.pens, sheet.words, end)
}

// How far the words from `first` get, if each line from `top` is filled in turn.
spec fn poured(sheet: Sheet, top: Int, first: Int) -> Int {
  decreases sheet.words.size - first
  claim result >= first

  end = line_end(sheet, top, first)
  if end == first { first } else { poured(sheet, next_top(sheet, top, end), end) }
}

// How far they get if any of those lines may also be put lower.
spec fn poured_loosely(sheet: Sheet, top: Int, first: Int) -> Int {
  decreases sheet.shape.height.units - top
  claim result >= first

  if top >= sheet.shape.height.units { return first }
  end = line_end(sheet, top, first)
  lower = poured_loosely(sheet, top + 1, first)
  if end == first {
    lower
  } else {
    max(lower, poured_loosely(sheet, next_top(sheet, top, end), end))
  }
}

proof fn shorter_fits(sheet: Sheet, scale: Scale, top: Int, short: Int, long: Int) {
  require 0 <= short <= long, takes_length(sheet.shape, sheet.pens.pen(scale), top, long)
  claim takes_length(sheet.shape, sheet.pens.pen(scale), top, short)

  prove sheet.has_line_at(scale, top) and long <= sheet.room(scale, top)
}

proof fn more_words_are_longer(words: [Word], writer: Pen, first: Int, end: Int, later: Int) {
  require 0 <= first <= end <= later <= words.size
  claim length_of(words[first..end], writer) <= length_of(words[first..later], writer)
}

// A line still fits without its first few words.
proof fn rest_fits(sheet: Sheet, top: Int, first: Int, later: Int, end: Int) {
  require first <= later < end, can_hold(sheet, top, first, end)
  claim can_hold(sheet, top, later, end)

  has_one_scale(sheet, top, first, end)
  shorter_fits(
    sheet,
    sheet.words[first].scale,
    top,
    length_of(sheet.words[later..end], sheet.pen_at(first)),
    length_of(sheet.words[first..end], sheet.pen_at(first)),
  )
}

// The gap above a line that starts with this word.
spec fn gap_above(sheet: Sheet, first: Int) -> Int {
  claim result >= 0

  (upper, lower) = (scale_at(sheet.words, first - 1), scale_at(sheet.words, first))
  max(sheet.pens.pen(upper).line_gap(), sheet.pens.pen(lower).line_gap())
}

// Wherever a line ends, its bottom is in the same place.
proof fn same_bottom(sheet: Sheet, top: Int, first: Int, end: Int) {
  require can_hold(sheet, top, first, end)
  claim next_top(sheet, top, end) - gap_above(sheet, end)
    == top + sheet.pens.pen(sheet.words[first].scale).line_height()

  has_one_scale(sheet, top, first, end)
}

// Starting at a later word gets at least as far, if the line before it ends no lower.
proof fn head_start(sheet: Sheet, top: Int, first: Int, other_top: Int, later: Int) {
  require first <= later, other_top - gap_above(sheet, later) <= top - gap_above(sheet, first)
  decreases sheet.shape.height.units - top
  claim poured_loosely(sheet, top, first) <= poured_loosely(sheet, other_top, later)

  if top < sheet.shape.height.units {
    head_start(sheet, top + 1, first, other_top, later)
    end = line_end(sheet, top, first)
    if later < end {
      has_one_scale(sheet, top, first, end)
      rest_fits(sheet, top, first, later, end)
      further = line_end(sheet, top, later)
      same_bottom(sheet, top, first, end)

      // The line from the later word is in the same paragraph, and so is just as tall.
      same_bottom(sheet, top, later, further)
      head_start(sheet, next_top(sheet, top, end), end, next_top(sheet, top, further), further)
      higher_start(sheet, other_top, top, later)
    } else if first < end {
      head_start(sheet, next_top(sheet, top, end), end, other_top, later)
    }
  }
}

proof fn higher_start(sheet: Sheet, higher: Int, top: Int, first: Int) {
  require higher <= top
  decreases top - higher
  claim poured_loosely(sheet, top, first) <= poured_loosely(sheet, higher, first)

  if higher < top { higher_start(sheet, higher + 1, top, first) }
}

// No line leaves the rest better off than the longest one, at its own top or a higher.
proof fn longest_is_best(sheet: Sheet, top: Int, first: Int, end: Int, higher: Int) {
  require higher <= top, can_hold(sheet, top, first, end), can_hold(sheet, higher, first, end)

  spec longest = line_end(sheet, higher, first)
  claim poured_loosely(sheet, next_top(sheet, top, end), end)
    <= poured_loosely(sheet, next_top(sheet, higher, longest), longest)

  further = line_end(sheet, higher, first)
  same_bottom(sheet, top, first, end)

  // The longest line may have a wider gap below it, but its bottom is no lower.
  same_bottom(sheet, higher, first, further)
  head_start(sheet, next_top(sheet, top, end), end, next_top(sheet, higher, further), further)
}

// From any line of another arrangement, loose pouring gets at least as far as that does.
proof fn pouring_keeps_up(sheet: Sheet, block: Block, row: Int) {
  require is_sound(sheet, block), 0 <= row < block.spans.size
  decreases block.spans.size - row
  claim block.word_count() <= poured_loosely(sheet, block.spans[row].top, block.spans[row].first)

  span = block.spans[row]
  longest_is_best(sheet, span.top, span.first, span.end, span.top)
  if row + 1 < block.spans.size { pouring_keeps_up(sheet, block, row + 1) }
}

// A line that's all above or all below the widest part of the shape can move a step toward it.
proof fn fits_nearer_widest(sheet: Sheet, top: Int, first: Int, end: Int) {
  require can_hold(sheet, top, first, end)
  claim if top > sheet.shape.widest_at() { can_hold(sheet, top - 1, first, end) }
  claim if top + sheet.pen_at(first).line_height() < sheet.shape.widest_at() {
    can_hold(sheet, top + 1, first, end)
  }

  length = length_of(sheet.words[first..end], sheet.pen_at(first))
  (start, bottom) =
    ((sheet.shape.width.units - length) / 2, top + sheet.pen_at(first).line_height())
  shape.narrows_outward(sheet.shape, start, top)
  shape.narrows_outward(sheet.shape, start + length, top)
  shape.narrows_outward(sheet.shape, start, bottom)
  shape.narrows_outward(sheet.shape, start + length, bottom)
}

// Once the shape has stopped widening, extra space is no help.
proof fn no_gain_below_widest(sheet: Sheet, top: Int, first: Int) {
  require top >= sheet.shape.widest_at()
  decreases sheet.shape.height.units - top
  claim poured_loosely(sheet, top, first) == poured(sheet, top, first)

  if top < sheet.shape.height.units {
    (end, lower_end) = (line_end(sheet, top, first), line_end(sheet, top + 1, first))
    next = next_top(sheet, top, end)
    no_gain_below_widest(sheet, top + 1, first)
    if end > first { no_gain_below_widest(sheet, next, end) }
    if lower_end > first {
      fits_nearer_widest(sheet, top + 1, first, lower_end)
      no_gain_below_widest(sheet, next_top(sheet, top + 1, lower_end), lower_end)
      longest_is_best(sheet, top + 1, first, lower_end, top)
    }
  }
}

// If extra space helps anywhere, then starting a step lower does as well.
proof fn space_closes(sheet: Sheet, top: Int, first: Int) {
  decreases sheet.words.size - first
  claim poured_loosely(sheet, top, first)
    <= max(poured(sheet, top, first), poured_loosely(sheet, top + 1, first))

  end = line_end(sheet, top, first)
  if end > first {
    next = next_top(sheet, top, end)
    if next >= sheet.shape.widest_at() {
      no_gain_below_widest(sheet, next, end)
    } else {
      space_closes(sheet, next, end)
      fits_nearer_widest(sheet, top, first, end)
      longest_is_best(sheet, top + 1, first, end, top + 1)
    }
  }
}

proof fn space_gains_nothing(sheet: Sheet, most: Int, top: Int) {
  require top >= 0, every tried in 0..=sheet.shape.widest_at() { poured(sheet, tried, 0) <= most }
  decreases sheet.shape.widest_at() - top
  claim poured_loosely(sheet, top, 0) <= most

  widest = sheet.shape.widest_at()
  if top < widest {
    space_closes(sheet, top, 0)
    space_gains_nothing(sheet, most, top + 1)
  } else {
    // This is why no lower top needs to be tried.
    higher_start(sheet, widest, top, 0)
    no_gain_below_widest(sheet, widest, 0)
  }
}
