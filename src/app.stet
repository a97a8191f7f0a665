// The state of the editor, and what the user can do to it.
import ./design { Design }
import ./plan { Outcome }

pub table Page | title: Str {
  wording      | "Wording"
  shape        | "Shape"
  guide        | "Guide"
}

pub type App {
  pub readonly card: Design,
  // Always the plan for `card`. It's kept because the view runs several times for each key.
  pub readonly outcome: Outcome,
  pub readonly page: Page = :wording,
}

pub fn App.new(card: Design) -> App { App { card, outcome: plan.make(card) } }

pub fn App.change(edit self, apply: fn(edit Design)) {
  var changed = @card
  apply(edit changed)
  if changed == @card { return }
  @outcome = plan.make(changed)
  @card = changed
}

pub fn App.turn_page(edit self, step: Int) {
  @page = Page.all[(Int(@page) + step).floor_mod(Page.all.size)]
}
