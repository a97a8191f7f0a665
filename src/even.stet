// Chooses the line breaks that follow the outline most evenly.
//
// The words should form a copy of the shape, shrunk to the height that their lines take up. A
// line's
// *strain* is the square of how far its length is from that copy's width, and the most even block
// has the least strain per line.
import ./sheet { Block, Sheet }

// Where a block's lines are, before any words are put on them.
type Rules { top: Int, rooms: List<Int>, ideals: List<Int> }

type Candidate { block: Block, strain: Int }

// The best way on from one word at the start of one line: where that line ends, and the strain of
// it and all of the lines after it.
type Step { end: Size, strain: Int }

// Returns the most even centered block that has the same words as `poured`. If they can't be
// centered, it evens out the lines of `poured` where they are.
pub fn most_even(sheet: Sheet, poured: Block) -> Block {
  word_count = poured.word_count()
  if word_count == 0 { return poured }
  if best_centered(sheet, word_count) is some(centered) { return centered.block }

  moved = best_breaks(sheet, Rules(sheet, poured.top, poured.line_count()), word_count)
  (moved else panic("the words were poured into these same lines")).block
}

fn best_centered(sheet: Sheet, word_count: Size) -> Candidate? {
  var best: Candidate? = none
  for line_count in 1..=word_count {
    spare_height = sheet.spare_height(line_count)
    if spare_height < 0 { break }

    rules = Rules(sheet, spare_height / 2, line_count)
    candidate = best_breaks(sheet, rules, word_count) else continue
    if best is some(rival) and not candidate.is_more_even_than(rival) { continue }
    best = candidate
  }

  best
}

fn Candidate.is_more_even_than(self, other: Candidate) -> Bool {
  @strain * other.block.line_count() < other.strain * @block.line_count()
}

fn Rules.new(sheet: Sheet, top: Int, line_count: Size) -> Rules {
  Rules {
    top,
    rooms: List.filled_by(line_count, row => sheet.room(top + row * sheet.pen.pitch())),
    ideals: List.filled_by(line_count, row => ideal_length(sheet, row, line_count)),
  }
}

// Returns the width of the shrunken shape at the middle of this line.
fn ideal_length(sheet: Sheet, row: Size, line_count: Size) -> Int {
  (width, height) = (sheet.shape.width.units, sheet.shape.height.units)
  full_size = width - 2 * sheet.shape.inset((2 * row + 1) * height / (2 * line_count))
  full_size * line_count * sheet.pen.pitch() / height
}

// Puts the first `word_count` words on these lines with the least strain, leaving no line empty.
fn best_breaks(sheet: Sheet, rules: Rules, word_count: Size) -> Candidate? {
  // `steps[row][first]` is none if the words from `first` can't fill the lines from `row`.
  line_count = rules.rooms.size
  var steps = List.filled(line_count + 1, List.filled<Step?>(word_count + 1, none))
  steps[line_count][word_count] = Step { end: word_count, strain: 0 }
  for row in reverse 0..line_count {
    for first in 0..word_count {
      steps[row][first] = best_step(sheet, rules, row, first, steps[row + 1])
    }
  }

  strain = (try steps[0][0]).strain
  var breaks: List<Size> = [0]
  for row in 0..line_count {
    step = steps[row][breaks[row]] else panic("a step only leads to one that can be finished")
    breaks.push(step.end)
  }

  Candidate { block: Block { top: rules.top, breaks }, strain }
}

fn best_step(sheet: Sheet, rules: Rules, row: Size, first: Size, later: [Step?]) -> Step? {
  var best: Step? = none
  for end in first + 1..min(sheet.reach(first, rules.rooms[row]) + 1, later.size) {
    rest = later[end] else continue
    if not sheet.can_end_at(end) { continue }

    difference = sheet.length(first, end) - rules.ideals[row]
    strain = difference * difference + rest.strain
    if best is some(rival) and rival.strain <= strain { continue }
    best = Step { end, strain }
  }

  best
}
