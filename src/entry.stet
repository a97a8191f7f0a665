// The number that's being typed into a field, and the numbers that were refused.
import ./design { Design }
import ./draft { Draft }
import ./fields { Field }
import ./refusal { Refusal }

// A + or - that may turn out to begin a number, and what to go back to if it does.
type Sign { key: Char, draft: Draft, refusals: List<Refusal> }

pub type Entry {
  pub readonly typed: Text = "",
  // The last key that had a job, if that was a + or -. A key with no job leaves it here.
  sign: Sign? = none,
  // Each field's refusal, until it takes a number or she dismisses them. The latest is last.
  pub readonly refusals: List<Refusal> = [],
}

pub fn Entry.new() -> Entry { Entry {} }

// Whether taking a nudge back would leave no change to this design uncounted.
pub spec fn can_go_back(entry: Entry, opened: Design) -> Bool {
  if entry.sign is some(sign) { sign.draft.has_changed or sign.draft.card == opened }
}

pub fn Entry.is_typing(self) -> Bool { not @typed.is_empty() }

pub fn Entry.type_char(edit self, edit draft: Draft, char: Char) {
  // A + or - just before a number is its sign, so that nudge is taken back.
  if @sign.take() is some(sign) {
    (draft, @refusals) = (sign.draft, sign.refusals)
    @typed.push_char(sign.key)
  }

  @typed.push_char(if char == ',' { '.' } else { char })
}

pub fn Entry.erase(edit self) { _ = @typed.pop() }
pub fn Entry.drop_number(edit self) { @typed.clear() }
pub fn Entry.dismiss_refusals(edit self) { @refusals.clear() }
pub fn Entry.forget_sign(edit self) { @sign = none }

// Stores the number that's being typed, if there is one. Returns false if it's refused.
pub fn Entry.finish(edit self, edit draft: Draft, field: Field) -> Bool {
  typed = replace(edit @typed, "")
  typed.is_empty() or @store(edit draft, field, typed.trim())
}

// Stores the number that's being typed, and nudges the field unless that's refused.
pub fn Entry.press_sign(edit self, edit draft: Draft, field: Field, key: Char) {
  is_accepted = @finish(edit draft, field)
  @sign = Sign { key, draft, refusals: @refusals }
  if not is_accepted { return }

  nudged = fields.nudged(draft.card, field, if key == '+' { 1 } else { -1 }) else return
  _ = @store(edit draft, field, nudged)
}

fn Entry.store(edit self, edit draft: Draft, field: Field, typed: Str) -> Bool {
  // A number that's refused changes nothing, and becomes the latest refusal.
  claim if not result {
    identical(draft, old draft)
      and @refusals.last() is some(latest)
      and latest.field == field
      and latest.typed == typed
  }

  // No other field's refusal goes.
  claim every earlier in old @refusals { earlier.field == field or @refusals.has(earlier) }

  @refusals.retain(earlier => earlier.field != field)
  changed = fields.with_number(draft.card, field, typed) catch refused {
    @refusals.push(Refusal { field, typed, expected: refused.expected })
    return false
  }

  draft.set_card(changed)
  true
}
