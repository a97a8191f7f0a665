// Breaks the words onto some given lines, so that they follow the outline most evenly.
//
// The words should form a copy of the shape, shrunk to the height that their lines take up. A
// line's *strain* is the square of how far its length is from that copy's width, and the most even
// block has the least strain per line.
import ./ideal { Ideal }
import ./sheet { Block, Sheet, Span, can_hold, has_one_scale, has_room, is_sound, scale_at }
import ./wording { Scale }

pub data RuledLine { top: Int, scale: Scale, room: Int, ideal: Int }

// Where a block's lines are, before any words are put on them.
pub data Ruling {
  lines: List<RuledLine>,
  // However they break, the first n lines take at most `most_taken[n]` words.
  most_taken: List<Size>,
}

pub data Candidate { block: Block, strain: Int }

// The best way on from one word at the start of one line: where that line ends, and the strain of
// it and all of the lines after it.
type Step { end: Size, strain: Int }

pub fn Candidate.is_more_even_than(self, other: Candidate) -> Bool {
  @strain * other.block.spans.size < other.strain * @block.spans.size
}

pub spec fn is_measured(sheet: Sheet, lines: [RuledLine]) -> Bool {
  every row, line in lines {
    has_room(sheet, line.scale, line.top, line.room)
      and if row > 0 {
        line.top == lines[row - 1].top + sheet.pens.pitch(lines[row - 1].scale, line.scale)
      }
  }
}

// Rules one line of each of these scales, from `top` down.
pub fn Ruling.new(sheet: Sheet, top: Int, scales: [Scale]) -> Ruling {
  require scales.size >= 1
  claim is_measured(sheet, result.lines)

  (pens, last) = (sheet.pens, scales.size - 1)
  var tops: List<Int> = [top]
  for row in 0..last {
    tops.push(tops[row] + pens.pitch(scales[row], scales[row + 1]))
  }

  ideal = Ideal(sheet.shape, pens, top, height_of(sheet, scales), (scales[0], scales[last]))
  lines = List.filled_by(scales.size, row => RuledLine {
    top: tops[row],
    scale: scales[row],
    room: sheet.room(scales[row], tops[row]),
    ideal: ideal.length(tops[row], sheet.line_height(scales[row])),
  })

  var most_taken: List<Size> = [0]
  for row, line in lines { most_taken.push(sheet.reach(most_taken[row], line.room)) }
  Ruling { lines, most_taken }
}

pub fn height_of(sheet: Sheet, scales: [Scale]) -> Int {
  var height = sheet.line_height(scales[scales.size - 1])
  for row in 1..scales.size { height += sheet.pens.pitch(scales[row - 1], scales[row]) }
  height
}

// Whether each of these steps makes a line that fits, and leads to one of the next line's.
spec fn are_safe(sheet: Sheet, line: RuledLine, steps: [Step?], later: [Step?]) -> Bool {
  every first, entry in steps {
    if entry is some(step) {
      can_hold(sheet, line.top, first, step.end)
        and sheet.words[first].scale == line.scale
        and step.end < later.size
        and later[step.end] is not none
    }
  }
}

// Puts the first `word_count` words on these lines with the least strain, leaving no line empty.
pub fn best_breaks(sheet: Sheet, ruling: Ruling, word_count: Size) -> Candidate? {
  require word_count <= sheet.words.size
  proved require is_measured(sheet, ruling.lines)
  claim if result is some(found) {
    is_sound(sheet, found.block) and found.block.word_count() == word_count
  }

  // `steps[row][first]` is none if the words from `first` can't fill the lines from `row`.
  line_count = ruling.lines.size
  var steps = List.filled(line_count + 1, List.filled<Step?>(word_count + 1, none))
  steps[line_count][word_count] = Step { end: word_count, strain: 0 }
  spec finish = steps[line_count]
  for row in reverse 0..line_count {
    invariant steps.size == line_count + 1 and steps[line_count] == finish
    invariant every done in row..line_count {
      are_safe(sheet, ruling.lines[done], steps[done], steps[done + 1])
    }

    steps[row] = best_steps(sheet, ruling, row, steps[row + 1])
  }

  strain = (try steps[0][0]).strain
  var spans = List<Span>(), first: Size = 0
  for row in 0..line_count {
    invariant spans.size == row and first == Block { spans }.word_count()
    invariant first < steps[row].size and steps[row][first] is not none
    invariant is_sound(sheet, Block { spans })
    invariant if spans.last() is some(last) {
      last.top == ruling.lines[row - 1].top
        and scale_at(sheet.words, first - 1) == ruling.lines[row - 1].scale
    }

    step = steps[row][first] else panic("a step only leads to one that can be finished")
    span = Span { top: ruling.lines[row].top, first, end: step.end }
    proof has_one_scale(sheet, span.top, first, span.end)
    spans.push(span)
    first = step.end
  }

  Candidate { block: Block { spans }, strain }
}

fn best_steps(sheet: Sheet, ruling: Ruling, row: Size, later: [Step?]) -> List<Step?> {
  require row < ruling.lines.size
  proved require is_measured(sheet, ruling.lines)
  claim are_safe(sheet, ruling.lines[row], result, later)

  (low, high) = (earliest_start(sheet, ruling.lines[row].room, later), ruling.most_taken[row])
  List.filled_by(later.size, first => if low <= first <= high {
    best_step(sheet, ruling, row, first, later)
  } else {
    none
  })
}

// A line that starts before this word can't reach any of the next line's steps.
fn earliest_start(sheet: Sheet, room: Int, later: [Step?]) -> Size {
  nearest = later.find_where(step => step is not none) else return later.size
  var first = nearest
  while first > 0 and sheet.reach(first - 1, room) >= nearest { first -= 1 }
  first
}

fn best_step(sheet: Sheet, ruling: Ruling, row: Size, first: Size, later: [Step?]) -> Step? {
  require row < ruling.lines.size, first <= sheet.words.size
  proved require is_measured(sheet, ruling.lines)
  claim if result is some(step) {
    can_hold(sheet, ruling.lines[row].top, first, step.end)
      and sheet.words[first].scale == ruling.lines[row].scale
      and step.end < later.size
      and later[step.end] is not none
  }

  line = ruling.lines[row]
  if sheet.words.get(first)?.scale != line.scale { return none }

  var best: Step? = none
  for end in first + 1..min(sheet.reach(first, line.room) + 1, later.size) {
    rest = later[end] else continue
    if not sheet.can_end_at(end) { continue }

    difference = sheet.length(first, end) - line.ideal
    strain = difference * difference + rest.strain
    if best is some(rival) and rival.strain <= strain { continue }
    best = Step { end, strain }
  }

  best
}
