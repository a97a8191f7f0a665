import random
import ./design { Design }
import ./keyboard {
  alt, backspace, ctrl, ctrl_delete, ctrl_right, ctrl_t, ctrl_up, delete, down, end, enter, escape,
  f1, f12, home, insert, left, page_down, page_up, paste, right, shift_down, shift_tab, spellings,
  tab, up,
}
import ./planner { Answer }
import ./samples { invitation, large_names, small_card, two_letters }
import ./hand
import ./fields { Field }
import ./wording

// The editor on a screen with no terminal. Its plans come at once, or never while it's stalled.
type Desk { editor: App, session: ui.Session, is_stalled: Bool = false }

fn Desk.new(card: Design, size: (Int, Int) = (80, 24)) -> Desk {
  var desk = Desk { editor: App(card), session: ui.Session.new(size) }
  _ = desk.press("")
  desk
}

// Returns the text on the screen after these keys.
fn Desk.press(edit self, keys: Str) -> Text {
  @session.send_keys(keys)
  screen = @render()
  if @is_stalled or @editor.is_up_to_date() { return screen }
  @editor.answer = Frozen.of(Answer(@editor.next_to_plan()))
  @render()
}

fn Desk.render(edit self) -> Text {
  edit editor = @editor
  @session.render((edit provider) => with ui.View = edit provider { show(edit editor) }).text()
}

fn Desk.turn_to(edit self, page: Page) -> Text {
  while @editor.page != page { _ = @press(tab) }
  @press("")
}

// Goes to a field by the keys that she would use.
fn Desk.go_to(edit self, field: Field) {
  _ = @turn_to(page_of(field))
  match field {
    :letter(letter) => _ = @press(letter)
    :new_nib => {}
    else => {
      row = @editor.page_fields().find(field) else panic("it isn't on its page")
      _ = @press(home + down.repeat(row))
    }
  }

  expect @editor.field() == field
}

table page_of(field: Field) -> Page {
  :width or :height => :shape
  :letter(_)        => :letters
  :new_nib          => :nibs
  else              => :spacing
}

test "the words are laid out as they're typed" {
  var desk = Desk(two_letters(""))
  expect desk.press("").contains("There's no wording yet.")
  expect desk.press("no~on{enter}noon").contains("Your largest nib that works is 2 mm.")
  expect desk.editor.card.wording == "no~on\nnoon"
  expect desk.press("").contains("no on")
  expect desk.press(" at").contains("These letters need a width: a t")
}

test "Tab and Shift-Tab go around the pages, and keep the wording" {
  var desk = Desk(invitation())
  expect desk.press(shift_tab).contains("Ruling guide for the 1.5 mm nib")
  _ = desk.press("{tab}!")
  expect desk.editor.card.wording == invitation().wording + "!"
}

test "a key chooses the shape" {
  var desk = Desk(invitation())
  expect desk.turn_to(:shape).contains("140 × 100 mm oval, 1.5 mm nib")
  expect desk.press("a").contains("mm arch")
  expect desk.press("d").contains("mm diamond, 1 mm nib")
  expect desk.press("o").contains("mm oval")
}

test "the overflow is shown on every page" {
  var desk = Desk(Design { ..two_letters("no " + "n".repeat(40) + " on"), nibs: [2] })
  expect desk.turn_to(each(Page.all)).contains("OVERFLOW of 2 words with the 2 mm nib: nnnn")
}

test "words that are off center are shown on every page, after the other warnings" {
  var desk = Desk(samples.tight_diamond("aaaaaaaaaa\nb"))
  sentence = "To fit, the words are 3.8 mm below center."
  expect desk.press("").contains("Your largest nib that works is 1 mm.\n{sentence}\n")

  _ = desk.press("{ctrl_t}{enter}{"m".repeat(20)}")
  expect desk.turn_to(each(Page.all)).contains("""
    None of your nibs takes all of the words.
    OVERFLOW of 1 word with the 1 mm nib: {"m".repeat(20)}
    Sample widths, and not yours, were used for: m
    {sentence}
    """)
}

test "the shape's size is typed, and the layout follows" {
  var desk = Desk(invitation())
  _ = desk.turn_to(:shape)
  expect desk.press("20").contains("20_")
  expect desk.press("5{backspace}0{enter}150,5{enter}").contains("200 × 150.5 mm oval, 2 mm nib")
  expect desk.press("++{up}-").contains("199 × 152.5 mm")
}

test "a number is stored by leaving its field, and dropped by Escape" {
  var desk = Desk(invitation())
  _ = desk.turn_to(:shape)
  _ = desk.press("7{escape}")
  expect desk.press("{down}80{tab}").contains("140 × 80 mm")
  expect desk.editor.page == :letters
}

test "a number that's out of range or too precise is refused, and changes nothing" {
  var desk = Desk(invitation())
  _ = desk.turn_to(:shape)
  typed = each("0", "5000.1", "90.25", "1.2.3", ".", "99999999999999999999999")
  expect desk.press("{typed}{enter}")
    .contains("Width can't be {typed}. Use a number from 1 to 5000")
  expect desk.editor.card == invitation() and desk.editor.selected == 0
  expect desk.press(down).contains("Width can't be {typed}.")
  expect not desk.press(escape).contains("can't be")
}

test "a comma is a decimal point, at the start of a number and in a paste too" {
  var desk = Desk(invitation())
  _ = desk.turn_to(:spacing)
  _ = desk.press(each(",5", paste("0,5")) + enter)
  expect desk.editor.card.hand.spacing.ascender == 0.5
}

test "a fraction, a unit or a second number is refused whole" {
  (page, typed) = each(
    (Page.letters, "2 1/2"),
    (Page.letters, "2½"),
    (Page.spacing, "1/2"),
    (Page.shape, "150x90"),
    (Page.shape, "14 cm"),
    (Page.nibs, "1.6 mm"),
  )
  var desk = Desk(invitation())
  _ = desk.turn_to(page)
  screen = desk.press("{typed}{enter}")
  expect desk.editor.card == invitation() and screen.contains("can't be {typed}.")
}

const number_parts: [Str] = ["0", "1", "2", "5", ".", ",", " ", "/", "½", "x", "mm", "'"]

test "what's typed or pasted into a field is read as one number, or refused" (seed: u64) {
  var rng = random.new(seed), desk = Desk(two_letters("no"))
  _ = desk.turn_to([Page.shape, :letters, :spacing, :nibs][rng.below(4)])
  field = desk.editor.field() else panic("each of these pages has a field")

  // On the Letters page, the last three parts and a comma at the start are letters' keys.
  (first_count, count) = if field is :letter(_) { (5, 9) } else { (6, 12) }
  var typed = "{number_parts[rng.below(first_count)]}"
  for _ in 0..rng.below(4) { typed.add(number_parts[rng.below(count)]) }

  var expected = copy desk.editor.card, is_refused = false
  fields.set(edit expected, field, typed.trim().replace(",", ".")) catch _ { is_refused = true }
  screen = desk.press(each("{typed}{enter}", "{paste(typed)}{enter}"))
  expect desk.editor.card == expected and screen.contains("can't be") == is_refused
}

test "a page's own key stores the number before it, and does its job" {
  var desk = Desk(invitation())
  _ = desk.turn_to(:shape)
  expect desk.press("90d80+").contains("81 × 100 mm diamond")
  _ = desk.press("{tab},1 n3 ?2-")
  expect desk.editor.card.hand.widths == Map.of_pairs([(",", 1), ("n", 3), ("?", 1.9)])
}

test "a key with no job doesn't cut a number in two" {
  var desk = Desk(invitation())
  _ = desk.turn_to(:shape)
  _ = desk.press("12" + each(right, delete, insert, f1, ctrl('w'), ctrl('l')) + "5{enter}")
  expect desk.editor.card.shape.width == 125

  desk.go_to(:x_height)
  _ = desk.press(".5{left}{left}4{enter}")
  expect desk.editor.card.hand.spacing.x_height == 0.54

  _ = desk.turn_to(:nibs)
  expect desk.press("1.7{ctrl('u')}1.2{enter}").contains("A nib can't be 1.71.2.")
  expect desk.editor.card.nibs == invitation().nibs
}

test "a key with no job doesn't part a number from its sign" {
  var desk = Desk(invitation())
  _ = desk.turn_to(:shape)
  expect desk.press("-{left}5{enter}").contains("Width can't be -5.")
  expect desk.editor.card == invitation()
}

test "an arrow that moves the highlight stores the number first" {
  var desk = Desk(invitation())
  _ = desk.turn_to(:shape)
  expect desk.press("120{down}90{enter}").contains("120 × 90 mm")
  _ = desk.press("{tab}n3.2{right}4{enter}")
  expect desk.editor.card.hand.widths == Map.of_pairs([("n", 3.2), ("o", 4)])
}

test "Ctrl-H corrects a number" {
  var desk = Desk(Design { ..invitation(), wording: "nun" })
  _ = desk.turn_to(:letters)
  _ = desk.press("n3.6{ctrl('h')}2{enter}")
  expect desk.editor.card.hand.widths == Map.of_pairs([("n", 3.2)])
  expect desk.turn_to(:guide).contains(" 26.0  nun")

  _ = desk.turn_to(:shape)
  expect desk.press("160{ctrl('h')}{ctrl('h')}50{enter}").contains("150 × 100 mm")

  _ = desk.turn_to(:nibs)
  _ = desk.press("1.3{ctrl('h')}25{enter}")
  expect desk.editor.card.nibs == [0.5, 0.75, 1, 1.25, 1.5, 2, 2.5]
}

test "a hyphen's width doesn't replace that of the letter before it" {
  var desk = Desk(Design { wording: "m-m" })
  _ = desk.turn_to(:letters)
  screen = desk.press("m5-1.5{enter}")
  expect desk.editor.card.hand.widths == Map.of_pairs([("m", 5)])
  expect screen.contains("The width of m can't be -1.5.")
  expect screen.contains("Arrows reach digits and . + -")
}

test "a signed spacing is refused, and a sign by itself nudges" {
  var desk = Desk(invitation())
  desk.go_to(:letter_gap)
  screen = desk.press("-0.2{enter}")
  expect desk.editor.card == invitation() and screen.contains("Between letters can't be -0.2.")
  expect not desk.press("--").contains("can't be")
  expect desk.editor.card.hand.spacing.letter_gap == 0.3
}

// These leave a field as it is, typed, nudged, refused or at either end of its range.
const keys_before_sign: List<Text> = [
  "",
  "5",
  "4{enter}",
  "+",
  "--",
  "7+",
  "3.125",
  "0.05",
  "1",
  "100",
  "-2",
]

const numbers_after_sign: List<Text> = ["0", "2", "1.5", ".5", "1,5", "3.125", paste("2")]

test "a signed number leaves the design as if it had never been typed" (seed: u64) {
  set_time_limit(120s)

  // The Letters page opens at t, whose width is borrowed or missing.
  var rng = random.new(seed), card = two_letters("not")
  card.hand.borrows_sample = rng.below(2) == 0
  page = each(Page.shape, :letters, :spacing)
  to_field: Str = if page is :letters { "n" } else { down }
  earlier = to_field.repeat(rng.below(3)) + keys_before_sign[rng.below(keys_before_sign.size)]
  sign = each("+", "-")
  number = numbers_after_sign[rng.below(numbers_after_sign.size)]

  var desk = Desk(card), unsigned = Desk(card)
  _ = desk.turn_to(page)
  _ = unsigned.turn_to(page)
  screen = desk.press("{earlier}{sign}{number}{enter}")
  _ = unsigned.press("{earlier}{enter}")
  expect desk.editor.card == unsigned.editor.card and screen.contains("can't be {sign}")
}

test "a nudge is kept, and the next number has no sign, once another key has come between" {
  var desk = Desk(two_letters("no"))
  _ = desk.turn_to(:letters)
  _ = desk.press("n-" + each("o", right, enter) + "2{enter}")
  expect desk.editor.card.hand.widths == Map.of_pairs([("n", 2.9), ("o", 2)])
}

test "each spacing has its own field" {
  var desk = Desk(invitation())
  _ = desk.turn_to(:spacing)
  _ = desk.press("1{enter}2{enter}3.5{enter}0{enter}.25{enter}6{enter}1.75{enter}40{enter}")
  expect desk.editor.card.hand.spacing == hand.Spacing {
    ascender: 1,
    x_height: 2,
    descender: 3.5,
    line_gap: 0,
    letter_gap: 0.25,
    word_gap: 6,
    large_times: 1.75,
  }

  expect desk.editor.card.hand.hang_percent == 40
  shown = desk.editor.page_fields().map(field => fields.value(desk.editor.card, field))
  expect shown == ["1", "2", "3.5", "0", "0.25", "6", "1.75", "40"]
  desk.go_to(:word_gap)
  expect desk.press("0{enter}").contains("Between words can't be 0.")
}

test "large lines are from 1 to 10 times as wide, typed or nudged" {
  var desk = Desk(invitation())
  desk.go_to(:large_times)
  typed = each("0.99", "10.01", "1.505", "+2")
  expect messages(desk.press("{typed}{enter}"))
    .contains("Large lines, times can't be {typed}. Use a number")
  expect desk.editor.card == invitation()

  _ = desk.press("+")
  expect desk.editor.card.hand.spacing.large_times == 1.6
  expect not desk.press("{enter}{up}10{enter}").contains("can't be")
  expect not desk.press("{up}1{enter}{up}").contains("can't be")
  expect desk.press("-").contains("can't be 0.9") and desk.editor.card.hand.spacing.large_times == 1
}

test "the share that hangs is a whole number from 0 to 100, and is nudged by 10" {
  var desk = Desk(invitation())
  desk.go_to(:hang_percent)
  typed = each("101", "12.5", "-5", "+5", "50%")
  expect messages(desk.press("50{enter}{typed}{enter}"))
    .contains("Hang punctuation, % can't be {typed}. Use a number")
  expect desk.editor.card.hand.hang_percent == 50

  expect not desk.press("+").contains("can't be")
  expect desk.editor.card.hand.hang_percent == 60
  expect desk.press("{enter}95{enter}+").contains("can't be 105")
  expect desk.press("{enter}0{enter}-").contains("can't be -10")
  expect desk.press("{enter}90{enter}+").contains("Hang punctuation, %        100")
}

test "Enter goes through just the letters that the wording needs" {
  var desk = Desk(two_letters("Zoë on 4"))
  expect desk.turn_to(:letters).contains("These letters need a width: Z ë 4")
  expect desk.press("5.5{enter}3{enter}2.75{enter}")
    .contains("Your largest nib that works is 2 mm.")
  expect desk.editor.card.hand.widths
    == Map.of_pairs([("n", 3), ("o", 3), ("Z", 5.5), ("4", 3), ("ë", 2.75)])
}

test "a letter's key goes to its width, which can be typed, nudged and forgotten" {
  var desk = Desk(two_letters("no"))
  _ = desk.turn_to(:letters)
  screen = desk.press("m5i1.5n++o{delete}")
  expect desk.editor.card.hand.widths == Map.of_pairs([("n", 3.2), ("m", 5), ("i", 1.5)])
  expect screen.contains("m 5") and screen.contains("o?") and screen.contains("need a width: o")
}

test "a letter that isn't on the page yet gets its own width" {
  var desk = Desk(two_letters("no"))
  _ = desk.turn_to(:letters)
  screen = desk.press("n4é1.5{enter}")
  expect desk.editor.card.hand.widths == Map.of_pairs([("n", 4), ("o", 3), ("é", 1.5)])
  expect screen.contains("é 1.5")
}

test "a letter's key goes to it even if the number before it is refused" {
  var desk = Desk(two_letters("no"))
  _ = desk.turn_to(:letters)
  expect desk.press("n2.125o").contains("The width of n can't be 2.125.")
  _ = desk.press("1{enter}")
  expect desk.editor.card.hand.widths == Map.of_pairs([("n", 3), ("o", 1)])
}

test "a width that's forgotten can be typed again, even if the wording doesn't use its letter" {
  var card = two_letters("no")
  card.hand.widths["é"] = 2
  card.hand.widths["ü"] = 4
  var desk = Desk(card)
  _ = desk.turn_to(:letters)
  _ = desk.press("é{delete}1{enter}")
  expect desk.editor.card.hand.widths == Map.of_pairs([("n", 3), ("o", 3), ("é", 1), ("ü", 4)])
}

// Each key, and the letter that it makes in a wording. The Greek key is another code for its
// letter.
const letter_keys: [(Str, Str)] = [
  ("n", "n"),
  ("W", "W"),
  ("?", "?"),
  ("ë", "ë"),
  ("é", "é"),
  ("ß", "ß"),
  ("’", "’"),
  ("(", "("),
  ("\u{1f71}", "\u{3ac}"),
  ("福", "福"),
]

test "only the letter whose key was pressed last has its width changed" (seed: u64) {
  var rng = random.new(seed), desk = Desk(two_letters("no ë"))
  var expected = copy desk.editor.card.hand.widths
  _ = desk.turn_to(:letters)
  for _ in 0..12 {
    (key, letter) = letter_keys[rng.below(letter_keys.size)]
    var keys = "{key}"
    if rng.below(3) == 0 {
      keys.add(delete)
      expected.retain((other, _) => other != letter)
    }

    if rng.below(4) == 0 {
      keys.add("2.125")
    } else {
      width = hand.NibWidths.units(rng.between(1, 900))
      keys.add(width.text())
      expected[letter] = width
    }

    _ = desk.press(if rng.below(2) == 0 { keys } else { keys + enter })
  }

  _ = desk.press(enter)
  expect desk.editor.card.hand.widths == expected
}

test "a refusal stays on every page, until it's put right or dismissed" {
  var card = two_letters("no")
  card.hand.widths["a"] = 2
  var desk = Desk(card)
  _ = desk.turn_to(:letters)
  expect desk.press("a3.125b3{enter}").contains("The width of a can't be 3.125.")
  expect desk.editor.card.hand.widths == Map.of_pairs([("n", 3), ("o", 3), ("a", 2), ("b", 3)])
  for _ in Page.all {
    expect desk.press(tab).contains("The width of a can't be 3.125.")
  }

  both = desk.press("c0{enter}")
  expect both.contains("The width of c can't be 0.") and both.contains("The width of a")
  one = desk.press("c2{enter}")
  expect one.contains("The width of a can't be 3.125.") and not one.contains("The width of c")
  _ = desk.turn_to(each(Page.all))
  expect not desk.press(escape).contains("The width of")
}

// Some fields, each with its name in a refusal.
const some_fields: List<(Text, Field)> = [
  ("Width", :width),
  ("Height", :height),
  ("The width of n", :letter("n")),
  ("The width of o", :letter("o")),
  ("Between words", :word_gap),
  ("Large lines, times", :large_times),
  ("Hang punctuation, %", :hang_percent),
  ("A nib", :new_nib),
]

// Returns what's below the panels, as one line.
fn messages(screen: Str) -> Text {
  (screen.split_text("╯").last() else panic("there's always a part")).words().list().join(" ")
}

test "the screen names just the fields whose refusals haven't been dealt with" (seed: u64) {
  set_time_limit(120s)

  var rng = random.new(seed), desk = Desk(two_letters(""), (120, 24))
  var standing = List<(Str, Str)>()
  for _ in 0..12 {
    (name, field) = some_fields[rng.below(some_fields.size)]
    desk.go_to(field)
    card = copy desk.editor.card
    is_share = field is :hang_percent
    out_of_range: Str = if is_share { "101" } else { "0" }
    accepted: Text = if is_share { "45{enter}" } else { "4.5{enter}" }

    // The last choice of each list has a sign, though the Nibs page has nothing to nudge.
    step = rng.below(8)
    choice = rng.below(if field is :new_nib and step > 5 { 2 } else { 3 })
    match step {
      0..=3 => {
        typed = [out_of_range, "3.125", "+2"][choice]
        _ = desk.press("{typed}{enter}")
        standing.retain(((other, _)) => other != name)
        standing.push((name, typed))
      }
      4 => _ = desk.press(["7{escape}", "7{backspace}", "+7{escape}"][choice])
      5 => {
        _ = desk.press(escape)
        standing.clear()
      }
      else => {
        _ = desk.press(["3{enter}", accepted, "+"][choice])
        standing.retain(((other, _)) => other != name)
      }
    }

    if step <= 5 { expect desk.editor.card == card }
    shown = messages(desk.turn_to(Page.all[rng.below(Page.all.size)]))
    for (title, _) in some_fields {
      expect shown.count(title) == standing.count(((other, _)) => other == title)
    }

    if standing.last() is some((title, typed)) {
      expect shown.contains("{title} can't be {typed}.")
    }
  }
}

test "the latest refusal is shown in full, and the others are named or else counted" {
  var desk = Desk(two_letters("no"), (each(40, 60, 80, 200), 24))
  others = "abcdefghijkl"[..each(0, 1, 2, 4, 5, 12)].char_list()
  _ = desk.turn_to(:letters)
  shown = messages(desk.press(others.map(letter => "{letter}0").join("") + "z3.125{enter}"))
  expect shown.contains("z can't be 3.125. Use a number from 0.01 to 100, to 2 decimal places.")

  unnamed = others.count(letter => not shown.contains("The width of {letter}"))
  expect if unnamed == 0 { not shown.contains("more") } else { shown.contains(" {unnamed} more") }
}

test "refusals and other messages don't hide each other, even after a long paste" {
  var desk = Desk(two_letters("not " + "n".repeat(90)))
  _ = desk.turn_to(:shape)
  shown = messages(desk.press("0{enter}{down}{paste("no\n".repeat(999))}{enter}{ctrl_t}"))
  for part in ["OVERFLOW", "Height can't be no", "1 decimal place.", "Width", "now borrow"] {
    expect shown.contains(part)
  }
}

test "Ctrl-T borrows sample widths, says so, and doesn't keep them as hers" {
  var desk = Desk(two_letters("not"))
  expect desk.press(ctrl_t).contains("Sample widths, and not yours, were used for: t")
  expect desk.press(ctrl_t).contains("These letters need a width: t")
  expect desk.editor.card == two_letters("not")
}

test "each nib says whether it works, and one can be added or removed" {
  var desk = Desk(invitation())
  screen = desk.turn_to(:nibs)
  expect screen.contains("1 mm  works") and screen.contains("1.5 mm  largest that works")
  expect screen.contains("2 mm  7 words over")
  expect desk.press("1.6{enter}").contains("1.6 mm  largest that works")
  expect desk.press("0{enter}").contains("A nib can't be 0.")
  expect desk.press(delete.repeat(8)).contains("There are no nibs to try.")
  expect desk.press(" 1{enter}").contains("Your largest nib that works is 1 mm.")
}

test "a signed nib is refused, and adds no nib" {
  var desk = Desk(invitation())
  _ = desk.turn_to(:nibs)
  typed = each("-0.6", "+0.6", "-.6", "3-4")
  screen = desk.press(each("{typed}{enter}", "{paste(typed)}{enter}"))
  expect desk.editor.card == invitation() and screen.contains("A nib can't be {typed}.")
}

test "on Nibs, a sign by itself does nothing" {
  var desk = Desk(two_letters("no"))
  _ = desk.turn_to(:nibs)
  expect not desk.press("- +{down}3{enter}").contains("can't be")
  expect desk.editor.card.chosen_nib == 1 and desk.editor.card.nibs == [1, 2, 3]
}

test "Delete removes the highlighted nib, even while a smaller one is being typed" {
  var desk = Desk(two_letters("no"))
  _ = desk.turn_to(:nibs)
  _ = desk.press("{down}0.6{delete}")
  expect desk.editor.card.nibs == [0.6, 1]
}

test "adding nibs never moves the highlight to another one" (seed: u64) {
  // A file may list its nibs in any order.
  var rng = random.new(seed), card = Design { nibs: [0.5, 1, 1.5, 2] }
  rng.shuffle(edit card.nibs)
  row = rng.below(card.nibs.size)
  var desk = Desk(card)
  _ = desk.turn_to(:nibs)
  _ = desk.press(down.repeat(row))
  for _ in 0..rng.below(4) { _ = desk.press("{rng.below(3)}.{rng.below(10)}{enter}") }
  _ = desk.press(" ")
  expect desk.editor.card.chosen_nib == card.nibs[row]
}

test "Space lays the words out for one nib, and again goes back to the largest that works" {
  var desk = Desk(invitation())
  _ = desk.turn_to(:nibs)
  screen = desk.press("{end} ")
  expect screen.contains("chosen 2.5 mm nib") and screen.contains("OVERFLOW")
  expect desk.press(" ").contains("oval, 1.5 mm nib")
}

test "the Wording page explains the mark, and a paragraph is large as soon as it's typed" {
  var desk = Desk(two_letters("no"))
  expect desk.press("").contains("^Ann starts a large paragraph")
  expect desk.press("{enter}^").contains("These letters need a width: ^")
  expect desk.press("on").contains("Your largest nib that works is 1 mm.")
}

test "with a large paragraph, each nib shows its partner, whichever is chosen" {
  var desk = Desk(large_names())
  _ = desk.turn_to(:nibs)
  screen = desk.press(each("", " ", "{end} ", "-0.6{enter}"))
  expect desk.editor.card.nibs.size == 6 and screen.contains("140 × 100 mm oval ─")
  for row in [
    " 0.5 mm with 0.75 mm  works",
    "0.75 mm with 1.5 mm   works",
    "   1 mm with 1.5 mm   largest that works",
    " 1.5 mm with 2.5 mm   7 words over",
    "   2 mm has no partner",
    " 2.5 mm has no partner",
  ] {
    expect screen.contains(row)
  }
}

test "with no large paragraph, the Nibs page has no partners" {
  var desk = Desk(invitation())
  screen = desk.turn_to(:nibs)
  expect not screen.contains("mm with") and not screen.contains("partner")
}

test "a chosen nib with no partner says so on every page, until one is added" {
  var desk = Desk(Design { ..large_names(), chosen_nib: 2 })
  expect desk.turn_to(each(Page.all)).contains("The 2 mm nib needs a partner of at least 3 mm.")
  _ = desk.turn_to(:nibs)
  screen = desk.press("3{enter}")
  expect screen.contains("2 mm with 3 mm") and not screen.contains("needs a partner")
}

const any_keys: List<Text> = [
  tab,
  shift_tab,
  enter,
  up,
  down,
  right,
  end,
  delete,
  backspace,
  escape,
  ctrl_t,
  "0",
  "2",
  "5",
  ".",
  ",",
  "+",
  "-",
  " ",
  "~",
  "^",
  "a",
  "d",
  "n",
  "é",
  paste("1\n x"),
]

test "whatever is pressed, the screen is drawn and its plan is up to date" (seed: u64) {
  var rng = random.new(seed)
  card = small_card(each("no on", "no\n^on"))
  var desk = Desk(card, (rng.below(100), rng.below(30)))
  for _ in 0..40 { _ = desk.press(any_keys[rng.below(any_keys.size)]) }
  expect desk.editor.answer?.outcome == plan.make(desk.editor.card)
}

test "however late the plans come, the screen is up to date or says that it's working" (seed: u64) {
  set_time_limit(120s)

  var rng = random.new(seed), desk = Desk(small_card()), prompt = Desk(small_card())
  page = Page.all[rng.below(Page.all.size)]
  _ = desk.turn_to(page)
  _ = prompt.turn_to(page)
  for _ in 0..30 {
    desk.is_stalled = rng.below(5) > 0
    key = draw_key(edit rng)
    (screen, expected) = (desk.press(key), prompt.press(key))
    expect desk.editor.card == prompt.editor.card and not expected.contains("Still working")
    expect screen == expected
      or (desk.is_stalled
        and screen.contains("Still working…")
        and not screen.contains("Ruling guide"))
  }
}

test "a guide that comes late can be scrolled" {
  var desk = Desk(two_letters("no\n".repeat(7)), (80, 16))
  desk.is_stalled = true
  _ = desk.press("noon{shift_tab}")
  desk.is_stalled = false
  expect not desk.press("").contains("noon") and desk.press(end).contains("noon")
}

test "a nib never has another's trial while the plan is late" {
  var desk = Desk(invitation(), (each(40, 80), 24))
  _ = desk.turn_to(:nibs)
  desk.is_stalled = true
  screen = desk.press("0.6{enter}")
  expect screen.contains("Still working…") and not screen.contains("0.6 mm  works")
  expect screen.contains("1.5 mm  largest that works") and screen.contains("2 mm  7 words over")
}

// Keys that aren't characters, and that have no job on this page.
fn idle_keys(page: Page) -> List<Text> {
  everywhere: List<Text> = [insert, f1, f12, shift_down, ctrl_up, ctrl_delete, alt("5")]
  here: List<Text> = match page {
    :wording => [page_up, page_down]
    :shape | :spacing => [right, left, delete, alt(enter)]
    :letters => [ctrl_right, alt(enter)]
    :nibs => [right, left, alt(enter)]
    :guide => [right, left, delete, enter, backspace]
  }

  with_ctrl: Str = if page is :wording { "dlorsvx" } else { "abdefjklnoprsuvwxy" }
  everywhere + here + with_ctrl.bytes.map(letter => ctrl(letter))
}

// Returns one of `any_keys`, or as often a key that begins a number or adds to it.
fn draw_key(edit rng: random.Rng) -> Text {
  if rng.below(2) == 0 { return any_keys[rng.below(any_keys.size)] }
  ["1", "3", ".", "+", "-"][rng.below(5)]
}

test "a key with no job on its page changes nothing, wherever it's pressed" (seed: u64) {
  set_time_limit(120s)

  var rng = random.new(seed), desk = Desk(small_card()), plain = Desk(small_card())
  page = Page.all[rng.below(Page.all.size)]
  _ = desk.turn_to(page)
  _ = plain.turn_to(page)
  for _ in 0..20 {
    // Ctrl-W, Ctrl-Y and Ctrl-_ show what the wording's input remembers.
    is_recall = desk.editor.page is :wording and rng.below(3) == 0
    key: Text = if is_recall {
      [ctrl('w'), ctrl('y'), ctrl('_')][rng.below(3)]
    } else {
      draw_key(edit rng)
    }

    expected = plain.press(key)
    expect desk.press(key) == expected

    idle = idle_keys(desk.editor.page)
    expect desk.press(idle[rng.below(idle.size)]) == expected
    expect desk.editor.card == plain.editor.card
  }
}

test "a key does the same on every page, however the terminal sends it" (seed: u64) {
  set_time_limit(120s)

  var rng = random.new(seed), desk = Desk(small_card()), usual = Desk(small_card())
  page = Page.all[rng.below(Page.all.size)]
  _ = desk.turn_to(page)
  _ = usual.turn_to(page)
  for _ in 0..15 {
    key = draw_key(edit rng)
    ways = spellings[rng.below(spellings.size)]
    expect desk.press(key) == usual.press(key)
    expect desk.press(ways[rng.between(1, ways.size - 1)]) == usual.press(ways[0])
    expect desk.editor.card == usual.editor.card
  }
}

test "showing a wording doesn't change it" (text: Text) {
  var desk = Desk(two_letters(text))
  _ = desk.press("{left}{tab}{shift_tab}")
  expect desk.editor.card.wording == text
}

test "pasted wording keeps its words, its ties and its new lines" {
  mark = each(
    " ",
    "\t",
    "\n",
    "\r",
    "\r\n",
    "\x0b",
    "\x0c",
    "\u{85}",
    "\u{2028}",
    "\u{2029}",
    "\u{2009}",
    "~",
    "\u{a0}",
    "\u{2007}",
    "\u{202f}",
    "\u{ad}",
    "\u{200b}",
    "\u{200d}",
  )
  pasted = "no{mark}on"
  var desk = Desk(two_letters(""))
  _ = desk.press(paste(pasted))
  expect wording.split(desk.editor.card.wording) == wording.split(pasted)
}
