// Finds the most even way for passages of both scales to share a block's lines, by trying them all.
// The work grows as about the sixth power of the number of words, at worst.
import ./ideal { Ideal }
import ./mix { Mix, Passage, Proposal, Tally }
import ./sheet { Sheet }

const impossible = Int.max_value()

type Sharing { top: Int, line_counts: List<Size>, strain: Int }

// The best way to write some passages that leaves a certain tally of lines for the rest.
// `line_count` is that of the last of them.
type Way { strain: Int, next_top: Int, line_count: Size }

// The best way to write the first few words of a passage, on `line_count` lines of their own.
type Partial { strain: Int = impossible, line_count: Size = 0 }

type Goal {
  ideal: Ideal,
  // For each word, the most strain above it with which a block could still be the best so far.
  allowances: List<Int>,
}

// A place where a line could end, and its length then.
type Ending { end: Size, length: Int }

// `endings` has those of a line that starts at each word, shortest first.
type Search { sheet: read Sheet, endings: List<List<Ending>> }

// Returns the most even block, if any fits. `top_for` says where a block of each height has to go,
// or none to rule that height out.
pub fn most_even(sheet: Sheet, mixed: Mix, top_for: fn(Int) -> Int?) -> Proposal? {
  word_count = mixed.word_count()
  search = Search { sheet, endings: List.filled_by(word_count, first => endings(sheet, first)) }
  var best: Sharing? = none

  // The sooner that a good block is found, the sooner each of the others can be given up.
  for lines in mixed.tallies(sheet) {
    top = top_for(mixed.height(sheet, lines)) else continue
    max_strain = match best {
      none => impossible - 1
      some(rival) => (rival.strain * lines.total()).ceil_div(rival.line_counts.sum()) - 1
    }

    best = search.best_sharing(mixed, top, lines, max_strain) else continue
  }

  best.map(found => Proposal { top: found.top, line_counts: found.line_counts })
}

fn endings(sheet: Sheet, first: Size) -> List<Ending> {
  var found = List<Ending>()
  for end in first + 1..=sheet.reach(first, sheet.shape.width.units) {
    if sheet.can_end_at(end) { found.push(Ending { end, length: sheet.length(first, end) }) }
  }

  found
}

fn Search.best_sharing(self, mixed: Mix, top: Int, lines: Tally, max_strain: Int) -> Sharing? {
  height = mixed.height(@sheet, lines)
  ideal = mixed.ideal(@sheet, top, height)
  goal = Goal { ideal, allowances: @allowances(ideal, top + height, max_strain) }

  // `ways[n]` has the ways to write the first n passages, by the lines that each leaves.
  var ways: List<Map<Tally, Way>> = [
    Map.of_pairs([(lines, Way { strain: 0, next_top: top, line_count: 0 })]),
  ]
  for at, passage in mixed.passages { ways.push(@add_passage(goal, passage, ways[at])) }

  var left = Tally {}, line_counts = List<Size>()
  strain = (try ways[mixed.passages.size].get(left)).strain
  for at, passage in reverse mixed.passages {
    way = ways[at + 1].get(left) else panic("each way carries on from an earlier one")
    line_counts.push(way.line_count)
    left = left.plus(passage.scale, way.line_count)
  }

  Sharing { top, line_counts: line_counts.reversed(), strain }
}

// A word that's longer than any line should be brings some strain wherever it goes. Setting that
// aside from the start keeps one such word, near the end, from making every beginning look good.
fn Search.allowances(self, ideal: Ideal, bottom: Int, max_strain: Int) -> List<Int> {
  (word_count, max_pitch) = (@endings.size, @sheet.pens.pitch(:large, :large))
  var allowances = List.filled(word_count + 1, max_strain)
  for first in reverse 0..word_count {
    (shortest, line_height) = (@endings[first][0], @sheet.pen_at(first).line_height())
    highest = bottom - line_height - (word_count - shortest.end) * max_pitch
    excess = max(shortest.length - ideal.longest_from(highest, line_height), 0)
    allowances[first] = allowances[shortest.end] - excess * excess
  }

  allowances
}

// Carries on from each way, with each number of lines that the passage could take. Ways that differ
// only in lines of its scale come to the same places, so one sweep down takes in them all.
fn Search.add_passage(
  self,
  goal: Goal,
  passage: Passage,
  take waiting: Map<Tally, Way>,
) -> Map<Tally, Way> {
  scale = passage.scale
  var ways = Map<Tally, Way>()
  for start in waiting.keys().sorted_by(lines => -lines.at(scale)) {
    var top = (waiting.get(start) else continue).next_top, left = start
    var partials = List.filled(passage.end - passage.first + 1, Partial {})
    while left.at(scale) > passage.fewest_after.at(scale) {
      if waiting.swap_remove(left) is some(way) { partials[0] = Partial { strain: way.strain } }
      left = left.plus(scale, -1)

      // Each line that the later passages can't use up needs a word of this one.
      last_end = passage.end - max(left.at(scale) - passage.most_after.at(scale), 0)
      if not @add_line(goal, passage, top, last_end, edit partials) { break }

      Partial { strain, line_count } = partials[partials.size - 1]
      if strain <= goal.allowances[passage.end] {
        ways[left] = Way { strain, next_top: top + @sheet.pitch(passage.end), line_count }
      }

      top += @sheet.pens.pitch(scale, scale)
    }
  }

  ways
}

// `partials[n]` has n of the passage's words on the lines so far. This brings it up to date for one
// more line, or returns false if none was worth carrying on from.
fn Search.add_line(
  self,
  goal: Goal,
  passage: Passage,
  top: Int,
  last_end: Int,
  edit partials: [Partial],
) -> Bool {
  room = @sheet.room(passage.scale, top)
  ideal = goal.ideal.length(top, @sheet.line_height(passage.scale))
  var has_any = false
  for taken in reverse 0..partials.size {
    above = replace(edit partials[taken], Partial {})
    first = passage.first + taken
    if above.strain > goal.allowances[first] or first >= last_end { continue }

    has_any = true
    for ending in @endings[first] {
      if ending.length > room or ending.end > last_end { break }
      strain = above.strain + (ending.length - ideal) * (ending.length - ideal)
      edit best = partials[ending.end - passage.first]
      if strain < best.strain { best = Partial { strain, line_count: above.line_count + 1 } }
    }
  }

  has_any
}
