// Finds some centered blocks for a wording of both scales that's too long for the full search. It
// misses none of the heights that can be centered, but only guesses at the most even.
import ./ideal { Ideal }
import ./mix { Mix, Passage, Proposal }
import ./pour
import ./sheet { Sheet, SpareTenth }

// Some words that are tied together, or one that isn't tied.
type Group { end: Size, length: Int }

// The range that a block's bottom could be in. It starts empty.
type Bottoms { highest: Int = Int.max_value(), lowest: Int = Int.min_value() }

// The line counts that were found run from the last passage back.
type Attempt = found(List<Size>) | missed(Bottoms)
type Miss { wanted: Int, possible: Bottoms }

type Search {
  sheet: read Sheet,
  passages: [Passage],
  // The longest group from each word to the end of its passage.
  longest_from: List<Group>,
  // The latest miss from each passage at each top, which saves trying it again for most heights.
  misses: Map<(Size, Int), Miss> = Map(),
}

// Returns up to `count` blocks of different heights.
pub fn centered(sheet: Sheet, mixed: Mix, spare: SpareTenth, count: Size) -> List<Proposal> {
  longest_from = mixed.passages.flat_map(passage => longest_groups(sheet, passage))
  var search = Search { sheet, passages: mixed.passages, longest_from }
  var blocks = List<Proposal>()
  for height in mixed.heights(sheet) {
    top = sheet.centered_top(height, spare) else continue
    attempt = search.end_at(top + height, mixed.ideal(sheet, top, height), 0, top)
    if attempt is :found(line_counts) {
      blocks.push(Proposal { top, line_counts: line_counts.reversed() })
    }

    if blocks.size == count { break }
  }

  blocks
}

// Looks for line counts with which the passages from number `at`, starting at `top`, end at
// `bottom`.
fn Search.end_at(edit self, bottom: Int, ideal: Ideal, at: Size, top: Int) -> Attempt {
  if @misses.get((at, top)) is some(miss) and miss.rules_out(bottom) {
    return :missed(miss.possible)
  }

  (sheet, passage) = (@sheet, @passages[at])
  var possible = Bottoms {}
  for line_count in line_counts(sheet, passage, @longest_from, ideal, top) {
    last_top = top + (line_count - 1) * sheet.pens.pitch(passage.scale, passage.scale)
    attempt: Attempt = if at + 1 < @passages.size {
      @end_at(bottom, ideal, at + 1, last_top + sheet.pitch(passage.end))
    } else {
      end = last_top + sheet.line_height(passage.scale)
      if end == bottom { :found([]) } else { :missed(Bottoms { highest: end, lowest: end }) }
    }

    match take attempt {
      :found(later) => return :found(later + [line_count])
      :missed(others) => possible = possible.joined(others)
    }
  }

  @misses[(at, top)] = Miss { wanted: bottom, possible }
  :missed(possible)
}

fn Miss.rules_out(self, bottom: Int) -> Bool {
  bottom == @wanted or not @possible.highest <= bottom <= @possible.lowest
}

fn Bottoms.joined(self, other: Bottoms) -> Bottoms {
  Bottoms { highest: min(@highest, other.highest), lowest: max(@lowest, other.lowest) }
}

// Returns each number of lines that can hold the passage from `top`. Those whose ideal lengths add
// up nearest to its own come first.
fn line_counts(
  sheet: Sheet,
  passage: Passage,
  longest_from: [Group],
  ideal: Ideal,
  top: Int,
) -> List<Size> {
  (scale, line_height) = (passage.scale, sheet.line_height(passage.scale))
  var found = List<(Int, Size)>(), ideal_total = 0

  // The lines so far can end at any break from `earliest` to `latest`.
  var earliest = passage.first, latest = passage.first
  for line_count in 1..=passage.end - passage.first {
    line_top = top + (line_count - 1) * sheet.pens.pitch(scale, scale)
    if not sheet.has_line_at(scale, line_top) { break }

    // A group that fitted higher up, but not here, won't fit lower down either.
    room = sheet.room(scale, line_top)
    while earliest < latest {
      longest = longest_from[earliest]
      if longest.length <= room or longest.end > latest { break }
      earliest = longest.end
    }

    if latest < passage.end { latest = pour.fill_line(sheet, line_top, latest) }
    if earliest == latest { break }
    earliest = group_at(sheet, earliest).end

    ideal_total += ideal.length(line_top, line_height)
    if latest == passage.end {
      total = sheet.total_length(passage.first, passage.end, line_count)
      found.push(((total - ideal_total).abs(), line_count))
    }
  }

  found.sorted().map(((_, line_count)) => line_count)
}

fn group_at(sheet: Sheet, first: Size) -> Group {
  var end = first + 1
  while not sheet.can_end_at(end) { end += 1 }
  Group { end, length: sheet.length(first, end) }
}

fn longest_groups(sheet: Sheet, passage: Passage) -> List<Group> {
  var longest =
    List.filled_by(passage.end - passage.first, at => group_at(sheet, passage.first + at))
  for at in reverse 1..longest.size {
    if longest[at].length >= longest[at - 1].length { longest[at - 1] = longest[at] }
  }

  longest
}
