// The model for a card with large paragraphs. Like the one that it builds on, it calls none of the
// program's functions.
import random
import ./hand { Word }
import ./model { Case, is_whole_line }
import ./pen { Pens }
import ./wording { Scale }

pub data TwoNibs { card: Case, partner: Int }

// A line, and how far its top and bottom are below the top of its block.
pub data Ruled { scale: Scale, length: Int, top: Int, bottom: Int }

// Makes about half of the card's paragraphs large.
pub fn TwoNibs.draw(take card: Case, seed: u64) -> TwoNibs {
  var rng = random.stream(seed, 3), scale = Scale.all[rng.below(2)]
  for edit word in card.words {
    word.scale = scale
    if rng.below(8) == 0 { word.joint = :new_line }
    if word.joint is :new_line and rng.below(4) > 0 { scale = Scale.all[1 - Int(scale)] }
  }

  partner = card.nib + if rng.below(8) == 0 { 0 } else { rng.below(card.nib + 1) }
  TwoNibs { card, partner }
}

// Returns a card that usually holds several paragraphs, but whose breakings can still be listed.
pub fn TwoNibs.draw_roomy(seed: u64) -> TwoNibs {
  var rng = random.stream(seed, 4), card = Case.draw(seed)
  card.words = Case.draw_large(seed).words.first_items(11)
  (card.width, card.height) = (rng.between(40, 200), rng.between(60, 300))
  TwoNibs.draw(card, seed)
}

// Returns a tall card whose paragraphs change scale by turns, with many ways to share its lines.
pub fn TwoNibs.draw_alternating(seed: u64) -> TwoNibs {
  var rng = random.stream(seed, 5), both = TwoNibs.draw(Case.draw(seed), seed)
  (per_paragraph, first_scale) = (rng.between(2, 4), rng.below(2))
  (both.card.width, both.card.height) = (rng.between(40, 300), rng.between(150, 600))
  both.card.words = List.filled_by(12, at => Word {
    text: "w{at}",
    joint: if (at + 1) % per_paragraph == 0 { :new_line } else { :space },
    scale: Scale.all[(first_scale + at / per_paragraph) % 2],
    width: 50 + rng.below(if rng.below(6) == 0 { 8000 } else { 1500 }),
  })

  both
}

// Returns a card whose words are made to measure for one centered block, so that a tenth matters.
// They're in pairs that fill a line, or nearly, and the very last word needs a line of its own.
pub fn TwoNibs.draw_tight(seed: u64, pair_count: Size, has_large: Bool = false) -> TwoNibs {
  var rng = random.stream(seed, 7), both = TwoNibs.draw(Case.draw(seed), seed)
  scales = List.filled_by(pair_count, _ => Scale.all[if has_large { rng.below(2) } else { 0 }])
  short_words = List.filled_by(pair_count, at => Word {
    text: "short{at}",
    joint: if scales.get(at + 1) == scales[at] { :space } else { :new_line },
    scale: scales[at],
    width: rng.between(1, 500),
  })

  var lines = List<Ruled>()
  for word in short_words + short_words.last_items(1) {
    lines.push(both.line_below(lines.last(), [word]))
  }

  height = lines[pair_count].bottom
  above = height / 8 + rng.between(5, 30)
  both.card.width = rng.between(150, 600)
  both.card.height = above + height + above + rng.between(-1, 1)
  both.card.words = []
  rooms = both.rooms()
  for at, short in short_words {
    length = rooms[Int(short.scale)][above + lines[at].top] - rng.below(2) * rng.below(8)
    width = length * 1000 / both.at(short.scale).nib - both.card.word_gap - short.width
    both.card.words.extend([Word { ..short, text: "long{at}", joint: :space, width }, short])
  }

  both
}

pub fn TwoNibs.pens(self) -> Pens {
  Pens { ..@card.pens(), partner: pen.NibSize.units(@partner) }
}

// Returns the card's sizes, for the nib that writes at this scale.
pub fn TwoNibs.at(self, scale: Scale) -> Case {
  Case { ..@card, words: [], nib: if scale is :large { @partner } else { @card.nib } }
}

pub fn TwoNibs.gap(self, upper: Scale, lower: Scale) -> Int {
  @at(if upper is :large { upper } else { lower }).tenths(@card.line_gap)
}

// For each scale, the longest line that fits at each top.
pub fn TwoNibs.rooms(self) -> List<List<Int>> { Scale.all.map(scale => @at(scale).rooms()) }

pub fn TwoNibs.line_below(self, above: Ruled?, words: [Word]) -> Ruled {
  scale = words[0].scale
  top = if above is some(line) { line.bottom + @gap(line.scale, scale) } else { 0 }
  Ruled { scale, length: @at(scale).length(words), top, bottom: top + @at(scale).line_height() }
}

// Returns the lines, for each way to break these words that respects their joints.
pub fn TwoNibs.breakings(self, words: [Word]) -> List<List<Ruled>> {
  if words.is_empty() { return [[]] }
  var found = List<List<Ruled>>()
  for first in 0..words.size {
    if not is_whole_line(words[first..]) { continue }
    for above in @breakings(words[..first]) {
      found.push(above + [@line_below(above.last(), words[first..])])
    }
  }

  found
}

pub fn fits(rooms: [List<Int>], lines: [Ruled], top: Int) -> Bool {
  lines.all(
    line => rooms[Int(line.scale)].get(top + line.top) is some(room) and line.length <= room
  )
}

pub fn TwoNibs.most_words(self) -> Size {
  rooms = @rooms()
  for count in reverse 1..=@card.words.size {
    for lines in @breakings(@card.words[..count]) {
      for top in 0..=@card.height {
        if fits(rooms, lines, top) { return count }
      }
    }
  }

  0
}

// Gives what `most_words` does, on a card that's too large to list its breakings.
pub fn TwoNibs.most_words_by_table(self) -> Size {
  (words, rooms) = (@card.words, @rooms())

  // `reached[first][top]` is how far the words from `first` can get, on the lines from `top`.
  var reached = List.filled_by(words.size + 1, first => List.filled(@card.height + 1, first))
  for first in reverse 0..words.size {
    for end in first + 1..=words.size {
      if not is_whole_line(words[first..end]) { continue }
      line = @line_below(none, words[first..end])
      pitch = line.bottom + @gap(line.scale, words.get(end)?.scale else line.scale)
      for top, room in rooms[Int(line.scale)] {
        if line.length > room { continue }
        reached[first][top] = max(reached[first][top], reached[end].get(top + pitch) else end)
      }
    }
  }

  reached[0].max() else 0
}

pub fn TwoNibs.spare_height(self, lines: [Ruled]) -> Int {
  @card.height - lines[lines.size - 1].bottom
}

pub fn TwoNibs.centered_top(self, lines: [Ruled]) -> Int { @spare_height(lines).floor_div(2) }

// The mean square of how far each line is from the width, at its middle, of a copy of the shape
// that runs from half a gap above the block to half a gap below. Heights are in twentieths here.
pub fn TwoNibs.unevenness(self, lines: [Ruled]) -> F64 {
  (first, last) = (lines[0], lines[lines.size - 1])
  copy_top = -@gap(first.scale, first.scale)
  copy_height = 2 * last.bottom + @gap(last.scale, last.scale) - copy_top
  total = lines.sum(line => {
    y = (line.top + line.bottom - copy_top) * @card.height / copy_height
    (line.length - @card.width_at(y) * copy_height / (2 * @card.height)).pow(2)
  })

  F64(total) / F64(lines.size)
}
