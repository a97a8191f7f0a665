// Finds the most even way for passages of both scales to share a block's lines, by trying them all.
// The work grows as about the sixth power of the number of words, at worst.
import ./ideal { Ideal }
import ./mix { Mix, Passage, Tally }
import ./sheet { Sheet }
import ./wording { Scale }

type Sharing { line_counts: List<Size>, strain: Int }

// The best way to write some passages that leaves a certain tally of lines for the rest.
// `line_count` is that of the last of them.
type Way { strain: Int, next_top: Int, line_count: Size }

// What lines are measured against, and the most strain that could still beat the best block so far.
type Goal { ideal: Ideal, max_strain: Int }

// Returns the scale of each line of the most even block, if any fits. `top_for` says where a block
// of each height has to go, or none to rule that height out.
pub fn most_even(sheet: Sheet, mixed: Mix, top_for: fn(Int) -> Int?) -> List<Scale>? {
  var best: Sharing? = none
  for lines in likeliest_first(sheet, mixed) {
    top = top_for(mixed.height(sheet, lines)) else continue
    max_strain = match best {
      none => Int.max_value()
      some(rival) => (rival.strain * lines.total()).ceil_div(rival.line_counts.sum()) - 1
    }

    best = best_sharing(sheet, mixed, top, lines, max_strain) else continue
  }

  mixed.scales((try best).line_counts)
}

// The sooner that a good block is found, the sooner each of the others can be given up.
fn likeliest_first(sheet: Sheet, mixed: Mix) -> List<Tally> {
  var tallies = List<Tally>()
  mixed.each_tally(sheet, lines => tallies.push(lines))
  likely = mixed.likely_height(sheet)
  tallies.sort_by_int(lines => (mixed.height(sheet, lines) - likely).abs())
  tallies
}

fn best_sharing(sheet: Sheet, mixed: Mix, top: Int, lines: Tally, max_strain: Int) -> Sharing? {
  goal = Goal { ideal: mixed.ideal(sheet, top, mixed.height(sheet, lines)), max_strain }

  // `ways[n]` has the ways to write the first n passages, by the lines that each leaves.
  var ways: List<Map<Tally, Way>> = [
    Map.of_pairs([(lines, Way { strain: 0, next_top: top, line_count: 0 })]),
  ]
  for at, passage in mixed.passages {
    var next = Map<Tally, Way>()
    for left, way in ways[at] { add_ways(sheet, goal, passage, left, way, edit next) }
    ways.push(next)
  }

  var left = Tally {}, line_counts = List<Size>()
  strain = (try ways[mixed.passages.size].get(left)).strain
  for at, passage in reverse mixed.passages {
    way = ways[at + 1].get(left) else panic("each way carries on from an earlier one")
    line_counts.push(way.line_count)
    left = left.plus(passage.scale, way.line_count)
  }

  Sharing { line_counts: line_counts.reversed(), strain }
}

// Carries on from one way, with each number of lines that the passage could take.
fn add_ways(
  sheet: Sheet,
  goal: Goal,
  passage: Passage,
  lines: Tally,
  from: Way,
  edit ways: Map<Tally, Way>,
) {
  scale = passage.scale
  var strains = List.filled<Int?>(passage.end - passage.first + 1, none)
  strains[0] = from.strain
  for line_count in 1..=lines.at(scale) - passage.fewest_after.at(scale) {
    top = from.next_top + (line_count - 1) * sheet.pens.pitch(scale, scale)
    if not add_line(sheet, goal, passage, top, edit strains) { return }

    strain = strains[strains.size - 1] else continue
    left = lines.plus(scale, -line_count)
    if left.at(scale) > passage.most_after.at(scale) { continue }
    if ways.get(left) is some(rival) and rival.strain <= strain { continue }
    ways[left] = Way { strain, next_top: top + sheet.pitch(passage.end), line_count }
  }
}

// `strains[n]` is the least strain with which the lines so far take n of the passage's words. This
// brings it up to date for one more line, and returns false if nothing can go on that line.
fn add_line(
  sheet: Sheet,
  goal: Goal,
  passage: Passage,
  top: Int,
  edit strains: List<Int?>,
) -> Bool {
  room = sheet.room(passage.scale, top)
  ideal = goal.ideal.length(top, sheet.pens.pen(passage.scale).line_height())
  var has_any = false
  for taken in reverse 0..strains.size {
    above = strains[taken].take() else continue
    first = passage.first + taken
    for end in first + 1..=passage.end {
      length = sheet.length(first, end)
      if length > room { break }

      strain = above + (length - ideal) * (length - ideal)
      if strain > goal.max_strain and length > ideal { break }
      if strain <= goal.max_strain and sheet.can_end_at(end) {
        edit least = strains[end - passage.first]
        least = min(strain, least else strain)
        has_any = true
      }

      if sheet.words[end - 1].joint is :new_line { break }
    }
  }

  has_any
}
