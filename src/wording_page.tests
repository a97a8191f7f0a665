// The Wording page.
import ./desk { Desk }
import ./keyboard { alt, ctrl, ctrl_left, delete, enter, home, left, paste, shift_tab, tab }
import ./samples { invitation, two_letters }
import ./wording

test "the words are laid out as they're typed" {
  var desk = Desk(two_letters(""))
  expect desk.press("").contains("There's no wording yet.")
  expect desk.press("no~on{enter}noon").contains("Your largest nib that works is 2 mm.")
  expect desk.card().wording == "no~on\nnoon"
  expect desk.press("").contains("no on")
  expect desk.press(" at").contains("These letters need a width: a t")
}

test "the Wording page explains ^, and a paragraph is large as soon as it's typed" {
  var desk = Desk(two_letters("no"))
  expect desk.press("").contains("^Ann starts a large paragraph")
  expect desk.press("{enter}^").contains("These letters need a width: ^")
  expect desk.press("on").contains("Your largest nib that works is 1 mm.")
}

test "showing a wording doesn't change it" (text: Text) {
  var desk = Desk(two_letters(text))
  _ = desk.press("{left}{tab}{shift_tab}")
  expect desk.card().wording == text
}

test "pasted wording keeps its words, its ties and its new lines" {
  between = each(
    " ",
    "\t",
    "\n",
    "\r",
    "\r\n",
    "\x0b",
    "\x0c",
    "\u{85}",
    "\u{2028}",
    "\u{2029}",
    "\u{2009}",
    "~",
    "\u{a0}",
    "\u{2007}",
    "\u{202f}",
    "\u{ad}",
    "\u{200b}",
    "\u{200d}",
  )
  pasted = "no{between}on"
  var desk = Desk(two_letters(""))
  _ = desk.press(paste(pasted))
  expect wording.split(desk.card().wording) == wording.split(pasted)
}

test "the wording is edited with the usual keys, starting from its end" {
  var desk = Desk(invitation())
  middle = "with their families Ann~Lee and Tom~Okafor invite you to their"
  _ = desk.press("{ctrl('a')}Dear {ctrl('e')}{ctrl('w')}party")
  expect desk.card().wording == "Dear Together {middle} party"

  _ = desk.press("{alt("b")}{ctrl('k')}feast")
  expect desk.card().wording == "Dear Together {middle} feast"

  _ = desk.press("{ctrl_left}{alt("d")}ball")
  expect desk.card().wording == "Dear Together {middle} ball"
}

test "Home and Delete correct the first letter" {
  var desk = Desk(invitation())
  _ = desk.press("{home}{delete}t")
  expect desk.card().wording == invitation().wording.replace("Together", "together")
}

test "Ctrl-_ brings back the line that Ctrl-U erased" {
  var desk = Desk(invitation())
  expect desk.press(ctrl('u')).contains("There's no wording yet.")
  _ = desk.press(ctrl('_'))
  expect desk.card() == invitation()
}
