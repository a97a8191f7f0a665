// The state of the editor, and what the user can do to it.
import ./design { Design }
import ./fields { Field }
import ./plan { Outcome }

pub table Page | title: Str {
  wording      | "Wording"
  shape        | "Shape"
  spacing      | "Spacing"
  guide        | "Guide"
}

pub type App {
  pub readonly card: Design,
  // Always the plan for `card`. It's kept because the view runs several times for each key.
  pub readonly outcome: Outcome,
  pub readonly page: Page = :wording,
  // A row of the current page.
  pub selected: Size = 0,
  // A number that's being typed into the selected field.
  pub readonly entry: Text = "",
  // A message that lasts until the next key.
  pub notice: Text = "",
}

pub fn App.new(card: Design) -> App { App { card, outcome: plan.make(card) } }

pub fn App.change(edit self, apply: fn(edit Design)) {
  var changed = copy @card
  apply(edit changed)
  @set_card(changed)
}

fn App.set_card(edit self, take card: Design) {
  if card == @card { return }
  @outcome = plan.make(card)
  @card = card
}

pub fn App.turn_page(edit self, step: Int) {
  @page = Page.all[(Int(@page) + step).floor_mod(Page.all.size)]
  @selected = 0
}

pub fn App.page_fields(self) -> List<Field> {
  match @page {
    :shape => [:width, :height]
    :spacing => [:ascender, :x_height, :descender, :line_gap, :letter_gap, :word_gap]
    :wording | :guide => []
  }
}

pub fn App.field(self) -> Field? { @page_fields().get(@selected) }

pub fn App.type_digit(edit self, digit: Char) { @entry.push_char(digit) }
pub fn App.delete_digit(edit self) { _ = @entry.pop() }
pub fn App.cancel_entry(edit self) { @entry.clear() }

// Stores the number that's being typed, if there is one. Returns false if it's refused.
pub fn App.finish_entry(edit self) -> Bool {
  typed = replace(edit @entry, "")
  typed.is_empty() or @set_field(typed)
}

pub fn App.next_field(edit self) {
  if @selected + 1 < @page_fields().size { @selected += 1 }
}

pub fn App.nudge(edit self, steps: Int) {
  field = @field() else return
  if fields.nudged(@card, field, steps) is some(number) { _ = @set_field(number) }
}

fn App.set_field(edit self, typed: Str) -> Bool {
  field = @field() else panic("numbers are only typed into a field")
  var changed = copy @card
  fields.set(edit changed, field, typed) catch refused {
    @notice = "{fields.title(field)} can't be {typed}. Use a number {refused.expected}."
    return false
  }

  @change((edit card) => card = copy changed)
  true
}
