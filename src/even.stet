// Chooses the line breaks that follow the outline most evenly.
//
// The words should form a copy of the shape, shrunk to the height that their lines take up. A
// line's *strain* is the square of how far its length is from that copy's width, and the most even
// block has the least strain per line.
import ./full_search
import ./ideal { Ideal }
import ./mix { Mix }
import ./sheet {
  Block, Sheet, Span, SpareTenth, can_hold, has_one_scale, has_room, is_sound, scale_at,
}
import ./wording { Scale }
import ./quick_search

// With both scales, this many words have to get the most even breaks, within a second.
const max_words_in_full_search = 100

// A longer wording is tried in about as many blocks as would hold this many words between them.
const words_to_try = 20_000

type Rule { top: Int, scale: Scale, room: Int, ideal: Int }

// Where a block's lines are, before any words are put on them.
type Rules {
  lines: List<Rule>,
  // However they break, the first n lines take at most `most_taken[n]` words.
  most_taken: List<Size>,
}

type Candidate { block: Block, strain: Int }

// The best way on from one word at the start of one line: where that line ends, and the strain of
// it and all of the lines after it.
type Step { end: Size, strain: Int }

// Returns the most even centered block of the first `word_count` words, if they can be centered. It
// has the spare tenth above it only if no other fits.
pub fn centered(sheet: Sheet, word_count: Size) -> Block? {
  require word_count <= sheet.words.size
  claim if result is some(block) { is_sound(sheet, block) and block.word_count() == word_count }

  centered_with(sheet, word_count, :below) else centered_with(sheet, word_count, :above)
}

fn centered_with(sheet: Sheet, word_count: Size, spare: SpareTenth) -> Block? {
  require word_count <= sheet.words.size
  claim if result is some(block) { is_sound(sheet, block) and block.word_count() == word_count }

  mixed = Mix(sheet, word_count)
  if mixed.passages.size > 1 { return centered_mix(sheet, mixed, word_count, spare) }

  var best: Candidate? = none
  for (bound, line_count, top) in promising_line_counts(sheet, word_count, spare) {
    if best is some(rival) and rival.strain <= bound * rival.block.spans.size { break }

    rules = Rules(sheet, top, List.filled(line_count, sheet.words[0].scale))
    candidate = best_breaks(sheet, rules, word_count) else continue
    if best is some(rival) and not candidate.is_more_even_than(rival) { continue }
    best = candidate
  }

  best?.block
}

// A search proposes the scale of each line, and the words are then fitted to those lines as usual.
fn centered_mix(sheet: Sheet, mixed: Mix, word_count: Size, spare: SpareTenth) -> Block? {
  require word_count <= sheet.words.size
  claim if result is some(block) { is_sound(sheet, block) and block.word_count() == word_count }

  proposals: List<List<Scale>> = if word_count <= max_words_in_full_search {
    [try full_search.most_even(sheet, mixed, height => sheet.centered_top(height, spare))]
  } else {
    quick_search.centered(sheet, mixed, spare, words_to_try.ceil_div(word_count))
  }

  var best: Candidate? = none
  for scales in proposals {
    top = sheet.centered_top(height_of(sheet, scales), spare)
      else panic("the search centered these same lines")
    candidate = best_breaks(sheet, Rules(sheet, top, scales), word_count)
      else panic("the search fitted the words to these same lines")
    if best is some(rival) and not candidate.is_more_even_than(rival) { continue }
    best = candidate
  }

  best?.block
}

// Evens out the lines of a block without moving it.
pub fn in_place(sheet: Sheet, poured: Block) -> Block {
  proved require is_sound(sheet, poured)
  claim is_sound(sheet, result) and result.word_count() == poured.word_count()

  first = poured.spans.first() else return poured
  var scales = poured.spans.map(span => sheet.words[span.first].scale)
  mixed = Mix(sheet, poured.word_count())
  if mixed.passages.size > 1 and poured.word_count() <= max_words_in_full_search {
    height = height_of(sheet, scales)
    scales = full_search.most_even(sheet, mixed, other => if other == height {
      first.top
    } else {
      none
    }) else panic("pouring found one block of this height")
  }

  evened = best_breaks(sheet, Rules(sheet, first.top, scales), poured.word_count())
  (evened else panic("the words were poured into these same lines")).block
}

// Returns each number of lines that might hold the words, and their top, after a bound that their
// strain per line can't be below, with the lowest bound first. The lines' total length hardly
// depends on where they break, so the best that they could do is to share its difference from the
// ideal equally.
fn promising_line_counts(
  sheet: Sheet,
  word_count: Size,
  spare: SpareTenth,
) -> List<(Int, Size, Int)> {
  var found = List<(Int, Size, Int)>()
  for line_count in 1..=word_count {
    scales = List.filled(line_count, sheet.words[0].scale)
    height = height_of(sheet, scales)
    if height > sheet.shape.height.units { break }

    top = sheet.centered_top(height, spare) else continue
    rules = Rules(sheet, top, scales)
    if rules.most_taken[line_count] < word_count { continue }

    // Rounding each line up adds less than one to its share.
    total = sheet.total_length(0, word_count, line_count)
    share = max(0, (total - rules.lines.sum(line => line.ideal)).abs() / line_count - 1)
    found.push((share * share, line_count, top))
  }

  found.sorted()
}

fn Candidate.is_more_even_than(self, other: Candidate) -> Bool {
  @strain * other.block.spans.size < other.strain * @block.spans.size
}

spec fn is_measured(sheet: Sheet, lines: [Rule]) -> Bool {
  every row, line in lines {
    has_room(sheet, line.scale, line.top, line.room)
      and if row > 0 {
        line.top == lines[row - 1].top + sheet.pens.pitch(lines[row - 1].scale, line.scale)
      }
  }
}

// Rules one line of each of these scales, from `top` down.
fn Rules.new(sheet: Sheet, top: Int, scales: [Scale]) -> Rules {
  require scales.size >= 1
  claim is_measured(sheet, result.lines)

  (pens, last) = (sheet.pens, scales.size - 1)
  var tops: List<Int> = [top]
  for row in 0..last {
    tops.push(tops[row] + pens.pitch(scales[row], scales[row + 1]))
  }

  ideal = Ideal(sheet.shape, pens, top, height_of(sheet, scales), (scales[0], scales[last]))
  lines = List.filled_by(scales.size, row => Rule {
    top: tops[row],
    scale: scales[row],
    room: sheet.room(scales[row], tops[row]),
    ideal: ideal.length(tops[row], sheet.line_height(scales[row])),
  })

  var most_taken: List<Size> = [0]
  for row, line in lines { most_taken.push(sheet.reach(most_taken[row], line.room)) }
  Rules { lines, most_taken }
}

fn height_of(sheet: Sheet, scales: [Scale]) -> Int {
  var height = sheet.line_height(scales[scales.size - 1])
  for row in 1..scales.size { height += sheet.pens.pitch(scales[row - 1], scales[row]) }
  height
}

// Whether each of these steps makes a line that fits, and leads to one of the next line's.
spec fn are_safe(sheet: Sheet, line: Rule, steps: [Step?], later: [Step?]) -> Bool {
  every first, entry in steps {
    if entry is some(step) {
      can_hold(sheet, line.top, first, step.end)
        and sheet.words[first].scale == line.scale
        and step.end < later.size
        and later[step.end] is not none
    }
  }
}

// Puts the first `word_count` words on these lines with the least strain, leaving no line empty.
fn best_breaks(sheet: Sheet, rules: Rules, word_count: Size) -> Candidate? {
  require word_count <= sheet.words.size
  proved require is_measured(sheet, rules.lines)
  claim if result is some(found) {
    is_sound(sheet, found.block) and found.block.word_count() == word_count
  }

  // `steps[row][first]` is none if the words from `first` can't fill the lines from `row`.
  line_count = rules.lines.size
  var steps = List.filled(line_count + 1, List.filled<Step?>(word_count + 1, none))
  steps[line_count][word_count] = Step { end: word_count, strain: 0 }
  spec finish = steps[line_count]
  for row in reverse 0..line_count {
    invariant steps.size == line_count + 1 and steps[line_count] == finish
    invariant every done in row..line_count {
      are_safe(sheet, rules.lines[done], steps[done], steps[done + 1])
    }

    steps[row] = best_steps(sheet, rules, row, steps[row + 1])
  }

  strain = (try steps[0][0]).strain
  var spans = List<Span>(), first: Size = 0
  for row in 0..line_count {
    invariant spans.size == row and first == Block { spans }.word_count()
    invariant first < steps[row].size and steps[row][first] is not none
    invariant is_sound(sheet, Block { spans })
    invariant if spans.last() is some(last) {
      last.top == rules.lines[row - 1].top
        and scale_at(sheet.words, first - 1) == rules.lines[row - 1].scale
    }

    step = steps[row][first] else panic("a step only leads to one that can be finished")
    span = Span { top: rules.lines[row].top, first, end: step.end }
    proof has_one_scale(sheet, span.top, first, span.end)
    spans.push(span)
    first = step.end
  }

  Candidate { block: Block { spans }, strain }
}

fn best_steps(sheet: Sheet, rules: Rules, row: Size, later: [Step?]) -> List<Step?> {
  require row < rules.lines.size
  proved require is_measured(sheet, rules.lines)
  claim are_safe(sheet, rules.lines[row], result, later)

  (low, high) = (earliest_start(sheet, rules.lines[row].room, later), rules.most_taken[row])
  List.filled_by(later.size, first => if low <= first <= high {
    best_step(sheet, rules, row, first, later)
  } else {
    none
  })
}

// A line that starts before this word can't reach any of the next line's steps.
fn earliest_start(sheet: Sheet, room: Int, later: [Step?]) -> Size {
  nearest = later.find_where(step => step is not none) else return later.size
  var first = nearest
  while first > 0 and sheet.reach(first - 1, room) >= nearest { first -= 1 }
  first
}

fn best_step(sheet: Sheet, rules: Rules, row: Size, first: Size, later: [Step?]) -> Step? {
  require row < rules.lines.size, first <= sheet.words.size
  proved require is_measured(sheet, rules.lines)
  claim if result is some(step) {
    can_hold(sheet, rules.lines[row].top, first, step.end)
      and sheet.words[first].scale == rules.lines[row].scale
      and step.end < later.size
      and later[step.end] is not none
  }

  line = rules.lines[row]
  if sheet.words.get(first)?.scale != line.scale { return none }

  var best: Step? = none
  for end in first + 1..min(sheet.reach(first, line.room) + 1, later.size) {
    rest = later[end] else continue
    if not sheet.can_end_at(end) { continue }

    difference = sheet.length(first, end) - line.ideal
    strain = difference * difference + rest.strain
    if best is some(rival) and rival.strain <= strain { continue }
    best = Step { end, strain }
  }

  best
}
