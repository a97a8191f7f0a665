// Finds the centered blocks for a wording that's all of one scale.
import ./breaks { Ruling, height_of }
import ./mix { Proposal }
import ./sheet { Sheet, SpareTenth }

// Proposes each number of lines that might hold the words, with the lowest bound on their strain
// first. The lines' total length hardly depends on where they break, so the best that they could do
// is to share its difference from the ideal equally.
pub fn centered(sheet: Sheet, word_count: Size, spare: SpareTenth) -> List<Proposal> {
  var found = List<Proposal>()
  for line_count in 1..=word_count {
    scales = List.filled(line_count, sheet.words[0].scale)
    height = height_of(sheet, scales)
    if height > sheet.shape.height.units { break }

    top = sheet.centered_top(height, spare) else continue
    ruling = Ruling(sheet, top, scales)
    if ruling.most_taken[line_count] < word_count { continue }

    // Rounding each line up adds less than one to its share.
    total = sheet.total_length(0, word_count, line_count)
    share = max(0, (total - ruling.lines.sum(line => line.ideal)).abs() / line_count - 1)
    found.push(Proposal { top, line_counts: [line_count], least_strain: share * share })
  }

  found.sorted_by(proposal => proposal.least_strain)
}
