import ./full_search
import ./model { Case }
import ./two_nibs { Ruled, TwoNibs }

fn sheet_of(both: TwoNibs) -> Sheet { Sheet(both.card.shape(), both.pens(), both.card.words) }

fn top_of(both: TwoNibs, lines: [Ruled], spare: SpareTenth) -> Int? {
  model.centered_tops(both.spare_height(lines)).get(if spare is :above { 1 } else { 0 })
}

test "it finds a block that fits for just the heights that can be centered" (seed: u64) {
  both = each(
    TwoNibs.draw_roomy(seed),
    TwoNibs.draw_alternating(seed),
    TwoNibs.draw_tight(seed, 5, has_large: true),
  )
  sheet = sheet_of(both)
  word_count = pour.most_words(sheet)
  if word_count == 0 { return }

  (rooms, breakings) = (both.rooms(), both.breakings(both.card.words[..word_count]))
  mixed = Mix(sheet, word_count)
  for spare in SpareTenth.all {
    expected = breakings.filter(
      lines => top_of(both, lines, spare) is some(top) and two_nibs.fits(rooms, lines, top)
    )
    tops = centered(sheet, mixed, spare, 1000).map(proposal => {
      scales = mixed.scales(proposal.line_counts)
      lines = expected.first_where(other => other.map(line => line.scale) == scales)
        else panic("no breaks fit these lines")
      expect top_of(both, lines, spare) == proposal.top
      top_of(both, lines, spare)
    })

    expect Set.of(tops) == Set.of(expected.map(lines => top_of(both, lines, spare)))
  }
}

test "on a card of a real size, it centers as many heights as the full search can" (seed: u64) {
  sheet = sheet_of(TwoNibs.draw(Case.draw_large(seed), seed))
  mixed = Mix(sheet, pour.most_words(sheet))
  if mixed.passages.is_empty() { return }

  spare = each(SpareTenth.all)
  expected = mixed.heights(sheet).count(height => {
    top = sheet.centered_top(height, spare)
    full_search.most_even(sheet, mixed, other => if other == height { top } else { none })
      is not none
  })

  expect centered(sheet, mixed, spare, 10_000).size == expected
}
