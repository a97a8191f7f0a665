import ./full_search
import ./model { Case }
import ./two_nibs { TwoNibs }

fn sheet_of(both: TwoNibs) -> Sheet { Sheet(both.card.shape(), both.pens(), both.card.words) }

test "it finds a block that fits for just the heights that can be centered" (seed: u64) {
  both = each(TwoNibs.draw_roomy(seed), TwoNibs.draw_alternating(seed))
  sheet = sheet_of(both)
  word_count = pour.most_words(sheet)
  if word_count == 0 { return }

  rooms = both.rooms()
  expected = both.breakings(both.card.words[..word_count])
    .filter(lines => two_nibs.fits(rooms, lines, both.centered_top(lines)))
  tops = centered(sheet, Mix(sheet, word_count), 1000).map(scales => {
    lines = expected.first_where(other => other.map(line => line.scale) == scales)
      else panic("no breaks fit these lines")
    both.centered_top(lines)
  })

  expect Set.of(tops) == Set.of(expected.map(lines => both.centered_top(lines)))
}

test "on a card of a real size, it centers as many heights as the full search can" (seed: u64) {
  sheet = sheet_of(TwoNibs.draw(Case.draw_large(seed), seed))
  mixed = Mix(sheet, pour.most_words(sheet))
  if mixed.passages.is_empty() { return }

  expected = likeliest_first(sheet, mixed).count(height => {
    top = sheet.centered_top(height)
    full_search.most_even(sheet, mixed, other => if other == height { top } else { none })
      is not none
  })

  expect centered(sheet, mixed, 10_000).size == expected
}
