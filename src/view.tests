import ./design { Design }
import ./samples { invitation, two_letters }

// The editor on a screen with no terminal.
type Desk { editor: App, session: ui.Session }

fn Desk.new(card: Design, size: (Int, Int) = (80, 24)) -> Desk {
  var desk = Desk { editor: App(card), session: ui.Session.new(size) }
  _ = desk.press("")
  desk
}

// Returns the text on the screen after these keys.
fn Desk.press(edit self, keys: Str) -> Text {
  @session.send_keys(keys)
  edit editor = @editor
  @session.render((edit provider) => with ui.View = edit provider { show(edit editor) }).text()
}

fn Desk.turn_to(edit self, page: Page) -> Text {
  while @editor.page != page { _ = @press("\t") }
  @press("")
}

test "the words are laid out as they're typed" {
  var desk = Desk(two_letters(""))
  expect desk.press("").contains("There's no wording yet.")
  expect desk.press("no~on\rnoon").contains("Your largest nib that works is 2 mm.")
  expect desk.editor.card.wording == "no~on\nnoon"
  expect desk.press("").contains("no on")
  expect desk.press(" at").contains("These letters need a width: a t")
}

test "Tab and Shift-Tab go around the pages, and keep the wording" {
  var desk = Desk(invitation())
  expect desk.press("\x1b[Z").contains("Ruling guide for the 1.5 mm nib")
  _ = desk.press("\t!")
  expect desk.editor.card.wording == invitation().wording + "!"
}

test "a key chooses the shape" {
  var desk = Desk(invitation())
  expect desk.turn_to(:shape).contains("140 × 100 mm oval, 1.5 mm nib")
  expect desk.press("a").contains("mm arch")
  expect desk.press("d").contains("mm diamond, 1 mm nib")
  expect desk.press("o").contains("mm oval")
}

test "the overflow is shown on every page" {
  var desk = Desk(Design { ..two_letters("no " + "n".repeat(40) + " on"), nibs: [2] })
  expect desk.turn_to(each(Page.all)).contains("OVERFLOW of 2 words with the 2 mm nib: nnnn")
}
