import ./samples { invitation, large_names, plan_for, two_letters }
import ./shape { Outline, Shape }

test "the largest nib that works is recommended and used, in whatever order they're listed" {
  plan = plan_for(Design { ..invitation(), nibs: [1, 2.5, 1.25, 0.5, 2] })
  expect plan.trials.map(trial => trial.words_over != 0) == [false, true, false, false, true]
  expect plan.largest == 1.25 and plan.layout.pens.nib == 1.25 and plan.layout.overflow == []
}

test "a chosen nib is used even if it overflows" {
  plan = plan_for(Design { ..invitation(), chosen_nib: 2.5 })
  expect plan.largest == 1.5 and plan.layout.pens.nib == 2.5 and plan.layout.overflow != []
}

test "if no nib works, the smallest shows the overflow" {
  plan = plan_for(Design { ..invitation(), nibs: [3, 2, 2.5] })
  expect plan.largest is none and plan.layout.pens.nib == 2
  expect plan.trials[1].words_over == plan.layout.overflow.size and plan.layout.overflow.size > 0
}

test "if the shape is lower than one line, every word overflows" {
  shape = Shape { outline: each(Outline.all), width: 500, height: 10 }
  plan = plan_for(Design { ..two_letters("no no"), shape })
  expect plan.layout.lines == [] and plan.layout.overflow.size == 2
}

test "it says what's missing when there's nothing to lay out" {
  expect make(two_letters(" ~ ")) == :no_words
  expect make(two_letters("not now")) == :unmeasured(["t", "w"])
  expect make(Design { ..two_letters("no"), nibs: [] }) == :no_nibs
}

test "a zero-width character changes nothing, wherever it is in the wording" {
  var card = two_letters("no~o\u{308}n n\non")
  card.hand.widths["ö"] = 4
  invisible = each(
    '\u{200c}',
    '\u{200d}',
    '\u{200b}',
    '\u{200e}',
    '\u{200f}',
    '\u{2060}',
    '\u{feff}',
    '\u{ad}',
  )
  var chars = card.wording.char_list()
  chars.insert(each(0..=chars.size), invisible)
  expect make(Design { ..card, wording: chars.map(char => "{char}").join("") })
    == :planned(plan_for(card))
}

test "nibs stay in order, and removing the chosen one goes back to the largest that works" {
  var card = Design { ..two_letters("no"), chosen_nib: 1 }
  card.add_nib(1.5)
  card.add_nib(2)
  expect card.nibs == [1, 1.5, 2]

  card.remove_nib(1)
  expect card.nibs == [1.5, 2] and plan_for(card).layout.pens.nib == 2
}

test "the extremes of every size can be planned" {
  var card = two_letters("no on~no\nnoon o n")
  card.shape = Shape { outline: each(Outline.all), width: each(1, 5000), height: each(1, 5000) }
  card.nibs = [0.01, 100]
  card.chosen_nib = each(0.01, 100)
  card.hand.widths["n"] = each(0.01, 100)
  card.hand.spacing = hand.Spacing {
    ascender: 0,
    x_height: each(0.01, 100),
    descender: 0,
    line_gap: each(0, 100),
  }

  laid = plan_for(card).layout
  expect laid.lines.sum(line => line.words.size) + laid.overflow.size == 6
}

test "a partner is the smallest nib that's wide enough, compared exactly and in any order" {
  var card = Design { nibs: [2.5, 1, 1.13, 2, 0.75, 1.5, 1.12, 1.5] }
  expect card.nibs.map(nib => partner.of(card, nib)) == [none, 1.5, 2, none, 1.13, 2.5, 2, 2.5]
  card.hand.spacing.large_times = 1.51
  expect partner.of(card, 1) == 2
  card.hand.spacing.large_times = 1
  expect card.nibs.all(nib => partner.of(card, nib) == nib)
}

test "with a large paragraph, each nib is tried with its partner" {
  plan = plan_for(large_names())
  expect plan.trials.map(trial => trial.words_over) == [0, 0, 0, 7, none, none]
  expect plan.largest == 1 and plan.layout.pens.partner == 1.5
}

test "a large paragraph's ^ needs no width, and isn't listed as a letter" {
  expect not large_names().alphabet().has("^")
}

test "with no large paragraph, it doesn't matter how large one would be" {
  var card = invitation()
  card.hand.spacing.large_times = each(1, 10)
  expect plan_for(card).trials == plan_for(invitation()).trials
  expect plan_for(card).layout.lines == plan_for(invitation()).layout.lines
}

test "the extremes of every size can be planned with large paragraphs" {
  var card = two_letters("no on~no\n^noon o\nn\n^o")
  card.shape = Shape { outline: each(Outline.all), width: each(1, 5000), height: each(1, 5000) }
  card.nibs = [each(0.01, 10), 100]
  card.hand.widths["n"] = each(0.01, 100)
  card.hand.spacing = hand.Spacing {
    ascender: 0,
    x_height: each(0.01, 100),
    descender: 0,
    line_gap: each(0, 100),
    large_times: 10,
  }

  laid = plan_for(card).layout
  expect laid.lines.sum(line => line.words.size) + laid.overflow.size == 7
}
