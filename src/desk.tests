// The editor on a screen with no terminal, for the tests of its keys and pages.
import random
import extra/term_ui as ui
import ./app { App, Page }
import ./design { Design }
import ./fields { Field }
import ./keyboard {
  backspace, ctrl_t, delete, down, end, enter, escape, home, paste, right, shift_tab, tab, up,
}
import ./keys
import ./planner { Answer }
import ./view

// Its plans come at once, or never while it's stalled.
pub data Desk { editor: App, session: ui.Session, is_stalled: Bool = false }

pub fn Desk.new(card: Design, size: (Int, Int) = (80, 24)) -> Desk {
  var desk = Desk { editor: App(card), session: ui.Session.new(size) }
  _ = desk.press("")
  desk
}

pub fn Desk.card(self) -> read Design { @editor.card() }

// Returns the text on the screen after these keys.
pub fn Desk.press(edit self, typed: Str) -> Text {
  @session.send_keys(typed)
  screen = @render()
  if @is_stalled or @editor.is_up_to_date() { return screen }
  @editor.answer = Frozen.of(Answer(@card()))
  @render()
}

fn Desk.render(edit self) -> Text {
  edit editor = @editor
  @session
    .render((edit provider) => with ui.View = edit provider {
      _ = keys.listen(edit editor)
      view.show(edit editor)
    })
    .text()
}

pub fn Desk.turn_to(edit self, page: Page) -> Text {
  while @editor.page != page { _ = @press(tab) }
  @press("")
}

// Goes to a field by the keys that she would use.
pub fn Desk.go_to(edit self, field: Field) {
  _ = @turn_to(page_of(field))
  match field {
    :letter(letter) => _ = @press(letter)
    :new_nib => {}
    else => {
      row = @editor.page_fields().find(field) else panic("it isn't on its page")
      _ = @press(home + down.repeat(row))
    }
  }

  expect @editor.field() == field
}

table page_of(field: Field) -> Page {
  :width or :height => :shape
  :letter(_)        => :letters
  :new_nib          => :nibs
  else              => :spacing
}

// Returns what's below the panels, as one line.
pub fn messages(screen: Str) -> Text {
  (screen.split_text("╯").last() else panic("there's always a part")).words().list().join(" ")
}

pub const any_keys: List<Text> = [
  tab,
  shift_tab,
  enter,
  up,
  down,
  right,
  end,
  delete,
  backspace,
  escape,
  ctrl_t,
  "0",
  "2",
  "5",
  ".",
  ",",
  "+",
  "-",
  " ",
  "~",
  "^",
  "a",
  "d",
  "n",
  "é",
  paste("1\n x"),
]

// Returns one of `any_keys`, or as often a key that begins a number or adds to it.
pub fn draw_key(edit rng: random.Rng) -> Text {
  if rng.below(2) == 0 { return any_keys[rng.below(any_keys.size)] }
  ["1", "3", ".", "+", "-"][rng.below(5)]
}
