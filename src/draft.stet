// The design that she's working on.
import ./design { Design }

pub type Draft {
  pub readonly card: Design,
  // Whether she has changed it since opening it, even if she then changed it back.
  pub readonly has_changed: Bool = false,
}

pub fn Draft.new(card: Design) -> Draft { Draft { card } }

pub fn Draft.set_card(edit self, take card: Design) {
  if card == @card { return }
  @card = card
  @has_changed = true
}
