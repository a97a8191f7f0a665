// What the screen shows on every page.
import random
import ./design { Design }
import ./desk { Desk, any_keys, draw_key }
import ./keyboard { ctrl_t, end, enter, shift_tab }
import ./samples { small_card, tight_diamond, two_letters }

test "the overflow is shown on every page" {
  var desk = Desk(Design { ..two_letters("no " + "n".repeat(40) + " on"), nibs: [2] })
  expect desk.turn_to(each(Page.all)).contains("OVERFLOW of 2 words with the 2 mm nib: nnnn")
}

test "words that are off center are shown on every page, after the other warnings" {
  var desk = Desk(tight_diamond("aaaaaaaaaa\nb"))
  sentence = "To fit, the words are 3.8 mm below center."
  expect desk.press("").contains("Your largest nib that works is 1 mm.\n{sentence}\n")

  _ = desk.press("{ctrl_t}{enter}{"m".repeat(20)}")
  expect desk.turn_to(each(Page.all)).contains("""
    None of your nibs takes all of the words.
    OVERFLOW of 1 word with the 1 mm nib: {"m".repeat(20)}
    Sample widths, and not yours, were used for: m
    {sentence}
    """)
}

test "Ctrl-T borrows sample widths, says so, and doesn't keep them as hers" {
  var desk = Desk(two_letters("not"))
  expect desk.press(ctrl_t).contains("Sample widths, and not yours, were used for: t")
  expect desk.press(ctrl_t).contains("These letters need a width: t")
  expect desk.card() == two_letters("not")
}

test "whatever is pressed, the screen is drawn at any size" (seed: u64) {
  var rng = random.new(seed)
  card = small_card(each("no on", "no\n^on"))
  (columns, rows) = (rng.below(100), rng.below(30))
  var desk = Desk(card, (columns, rows))
  for _ in 0..40 {
    expect desk.press(any_keys[rng.below(any_keys.size)]).lines().size <= rows
  }
}

test "however late the plans come, the screen is up to date or says that it's working" (seed: u64) {
  set_time_limit(120s)

  var rng = random.new(seed), desk = Desk(small_card()), prompt = Desk(small_card())
  page = Page.all[rng.below(Page.all.size)]
  _ = desk.turn_to(page)
  _ = prompt.turn_to(page)
  for _ in 0..30 {
    desk.is_stalled = rng.below(5) > 0
    key = draw_key(edit rng)
    (screen, expected) = (desk.press(key), prompt.press(key))
    expect desk.card() == prompt.card() and not expected.contains("Still working")
    expect screen == expected
      or (desk.is_stalled
        and screen.contains("Still working…")
        and not screen.contains("Ruling guide"))
  }
}

test "a guide that comes late can be scrolled" {
  var desk = Desk(two_letters("no\n".repeat(7)), (80, 16))
  desk.is_stalled = true
  _ = desk.press("noon{shift_tab}")
  desk.is_stalled = false
  expect not desk.press("").contains("noon") and desk.press(end).contains("noon")
}
