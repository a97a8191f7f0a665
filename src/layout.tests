import random
import ./hand { Hand }
import ./model { Case }
import ./pen { Nib }
import ./shape { Outline, Side }
import ./two_nibs { Ruled, TwoNibs }

fn laid_out(outline: Outline, width: Side, height: Side, nib: Nib, text: Str) -> Layout {
  sample = Hand { borrows_sample: true }
  words = sample.measure(wording.split(text))
  lay_out(
    Shape { outline, width, height },
    Pens { nib, partner: nib, spacing: sample.spacing },
    words,
  )
}

fn Layout.texts(self) -> List<Text> { @lines.map(line => text_of(line.words)) }

test "one line is centered" {
  // Each "no" is 3 + 0.5 + 3 nib widths, and there are 3 between them. A line is 11 high.
  [line] = laid_out(:oval, 100, 21, 1, "no~no").lines else panic("expected one line")
  expect (line.top, line.start, line.length) == (50, 420, 160)
}

test "no words make no lines" {
  empty = laid_out(each(Outline.all), 100, 60, 1, "")
  expect empty.lines == [] and empty.overflow == []
}

test "a line that fits at its baseline, but not at its ascenders, overflows" {
  // A diamond 22 high is half as wide at the top of a centered line as it is in the middle.
  expect laid_out(:diamond, 32, 22, 1, "no~no").overflow == []
  expect text_of(laid_out(:diamond, 31.9, 22, 1, "no~no").overflow) == "no no"
}

test "a name that's too long for any line overflows whole, with all that follows it" {
  layout = laid_out(:arch, 40, 200, 1, "for Alexandra~Montgomery at noon")
  expect layout.texts() == ["for"]
  expect text_of(layout.overflow) == "Alexandra Montgomery at noon"
}

test "a new line is kept" {
  expect laid_out(:oval, 200, 30, 1, "a\nb").texts() == ["a", "b"]
}

test "words that only fit low in an arch are moved down" {
  // The name is 72 mm long, and a centered line has room for 65.
  layout = laid_out(:arch, 90, 30, 1, "Alexandra~Montgomery")
  expect layout.overflow == [] and layout.lines[0].top > (300 - 110) / 2
}

test "every line keeps the rules" (seed: u64) {
  card = each(Case.draw(seed), Case.draw_large(seed))
  layout = lay_out(card.shape(), card.pens(), card.words)
  expect layout.lines.flat_map(line => line.words) + layout.overflow == card.words
  for row, line in layout.lines {
    expect model.is_whole_line(line.words)
    expect line.length == card.length(line.words)
    expect card.has_box(line.top, line.start, line.length)
    expect line.top == layout.lines[0].top + row * card.pitch()
    expect card.width - line.length - 2 * line.start is 0 | 1
  }
}

test "no word overflows that could have been fitted" (seed: u64) {
  card = Case.draw(seed)
  layout = lay_out(card.shape(), card.pens(), card.words)
  expect card.words.size - layout.overflow.size == card.most_words()
}

test "on a card of a real size, no word overflows that could have been fitted" (seed: u64) {
  card = Case.draw_large(seed)
  layout = lay_out(card.shape(), card.pens(), card.words)
  expect card.words.size - layout.overflow.size == card.most_words_by_table()
}

test "the lines of a diamond grow to the middle and shrink again" {
  // This diamond widens by one word from each line to the next.
  layout = laid_out(:diamond, 38, 96, 1, "no ".repeat(9))
  expect layout.lines.map(line => line.words.size) == [1, 2, 3, 2, 1]
}

test "the last line isn't left with whatever remains" {
  // Each line has room for four.
  layout = laid_out(:oval, 52, 36, 1, "no ".repeat(6))
  expect layout.texts() == ["no no no", "no no no"]
}

test "words are moved only if no breaks can center them, however many there are" (seed: u64) {
  var both = TwoNibs.draw_tight(seed, each(2, 10, 60), has_large: each(false, true))
  overflow: List<Word> = each([], [Word { text: "long", joint: :new_line, width: 100_000_000 }])
  both.card.words.extend(overflow)

  layout = lay_out_both(both)
  check_rules(both, layout)
  expect layout.overflow == overflow
  expect model.centered_tops(both.spare_height(ruled(both, layout.lines))).has(layout.lines[0].top)
}

// Orders blocks by how well they're centered, and then by how even they are. The least is the best.
fn rank(top: Int, spare_height: Int, unevenness: F64) -> (Int, F64) {
  (Int(model.centering(top, spare_height)), unevenness)
}

test "the lines are centered if they can be, and no other breaks are more even" (seed: u64) {
  card = each(Case.draw(seed), TwoNibs.draw_tight(seed, 4).card)
  lines = lay_out(card.shape(), card.pens(), card.words).lines
  if lines.is_empty() { return }

  (rooms, top) = (card.rooms(), lines[0].top)
  unevenness = card.unevenness(lines.map(line => line.length))
  chosen = rank(top, card.spare_height(lines.size), unevenness)
  for lengths in card.breakings(lines.flat_map(line => line.words)) {
    spare = card.spare_height(lengths.size)
    for centered_top in model.centered_tops(spare) {
      if card.fits(rooms, lengths, centered_top) {
        expect chosen <= rank(centered_top, spare, card.unevenness(lengths))
      }
    }

    if lengths.size == lines.size and card.fits(rooms, lengths, top) {
      expect unevenness <= card.unevenness(lengths)
    }
  }
}

test "on a card of a real size, the lines are as centered and even as they can be" (seed: u64) {
  card = each(Case.draw_large(seed), TwoNibs.draw_tight(seed, 15).card)
  lines = lay_out(card.shape(), card.pens(), card.words).lines
  if lines.is_empty() { return }

  (rooms, top, words) = (card.rooms(), lines[0].top, lines.flat_map(line => line.words))
  unevenness = card.unevenness(lines.map(line => line.length))
  expect card.least_unevenness(rooms, words, top, lines.size) == unevenness
  chosen = rank(top, card.spare_height(lines.size), unevenness)
  for line_count in 1..=words.size {
    spare = card.spare_height(line_count)
    for centered_top in model.centered_tops(spare) {
      if card.least_unevenness(rooms, words, centered_top, line_count) is some(least) {
        expect chosen <= rank(centered_top, spare, least)
      }
    }
  }
}

fn lay_out_both(both: TwoNibs) -> Layout {
  lay_out(both.card.shape(), both.pens(), both.card.words)
}

// Returns the model's account of lines with these words.
fn ruled(both: TwoNibs, lines: [Line]) -> List<Ruled> {
  var found = List<Ruled>()
  for line in lines { found.push(both.line_below(found.last(), line.words)) }
  found
}

fn check_rules(both: TwoNibs, layout: Layout) {
  expect layout.lines.flat_map(line => line.words) + layout.overflow == both.card.words
  for row, expected in ruled(both, layout.lines) {
    line = layout.lines[row]
    expect model.is_whole_line(line.words) and line.words.all(word => word.scale == line.scale)
    expect line.length == expected.length and line.top == layout.lines[0].top + expected.top
    expect both.at(line.scale).has_box(line.top, line.start, line.length)
    expect both.card.width - line.length - 2 * line.start is 0 | 1
  }
}

test "with two nibs, every line keeps the rules" (seed: u64) {
  both = TwoNibs.draw(each(Case.draw(seed), Case.draw_large(seed)), seed)
  check_rules(both, lay_out_both(both))
}

test "with two nibs, no word overflows that could have been fitted" (seed: u64) {
  small = TwoNibs.draw(Case.draw(seed), seed)
  expect small.card.words.size - lay_out_both(small).overflow.size == small.most_words()
}

test "with two nibs on a card of a real size, no word overflows needlessly" (seed: u64) {
  large = TwoNibs.draw(Case.draw_large(seed), seed)
  expect large.card.words.size - lay_out_both(large).overflow.size == large.most_words_by_table()
}

test "with two nibs, the block is centered if it can be, and as even as can be" (seed: u64) {
  both = each(
    TwoNibs.draw(Case.draw(seed), seed),
    TwoNibs.draw_roomy(seed),
    TwoNibs.draw_alternating(seed),
    TwoNibs.draw_tight(seed, 5, has_large: true),
  )
  laid = lay_out_both(both).lines
  if laid.is_empty() { return }

  (rooms, top, lines) = (both.rooms(), laid[0].top, ruled(both, laid))
  unevenness = both.unevenness(lines)
  chosen = rank(top, both.spare_height(lines), unevenness)
  for other in both.breakings(laid.flat_map(line => line.words)) {
    spare = both.spare_height(other)
    for centered_top in model.centered_tops(spare) {
      if two_nibs.fits(rooms, other, centered_top) {
        expect chosen <= rank(centered_top, spare, both.unevenness(other))
      }
    }

    if other.last()?.bottom == lines.last()?.bottom and two_nibs.fits(rooms, other, top) {
      expect unevenness <= both.unevenness(other)
    }
  }
}

test "hanging changes only the starts, each by its own nib's share or up to the outline" (
  seed: u64,
) {
  var rng = random.stream(seed, 6)
  var both = TwoNibs.draw(each(Case.draw(seed), Case.draw_large(seed)), seed)
  for edit word in both.card.words {
    word.punctuation_width = rng.below(2) * rng.below(word.width)
  }

  centered = lay_out_both(both)
  check_rules(both, centered)

  both.card.hang_percent = rng.between(1, 100)
  hung = centered.hung(hand.Percent.units(both.card.hang_percent))
  expect hung.overflow == centered.overflow
  expect hung.lines == centered.lines.map(line => Line {
    ..line,
    start: both.at(line.scale).start(line.top, line.words),
  })
}

fn Layout.places(self) -> List<(Int, Int)> { @lines.map(line => (line.top, line.length)) }

test "words that are all large are laid out as ordinary ones would be with the partner" (
  seed: u64,
) {
  var both = TwoNibs.draw(Case.draw_large(seed), seed)
  for edit word in both.card.words { word.scale = :ordinary }
  expected = lay_out(both.card.shape(), both.at(:large).pens(), both.card.words)
  for edit word in both.card.words { word.scale = :large }
  expect lay_out_both(both).places() == expected.places()
}

test "a nib that's its own partner is as even as it is with nothing large" (seed: u64) {
  var both = TwoNibs.draw(Case.draw_large(seed), seed)
  both.partner = both.card.nib
  mixed = lay_out_both(both).lines.map(line => line.length)
  for edit word in both.card.words { word.scale = :ordinary }
  plain = lay_out_both(both).lines.map(line => line.length)
  expect mixed == plain or both.card.unevenness(mixed) == both.card.unevenness(plain)
}

test "past 100 words, a block with two nibs still keeps the rules, and is centered" (seed: u64) {
  var card = Case { ..Case.draw_large(seed), width: 8000, height: 8000, nib: 20 }
  card.words = List.filled_by(120, at => card.words[at % card.words.size])
  card.words[119].joint = :new_line
  both = TwoNibs.draw(card, seed)
  layout = lay_out_both(both)
  check_rules(both, layout)
  expect layout.overflow == []
    and layout.lines[0].top == both.centered_top(ruled(both, layout.lines))
}
