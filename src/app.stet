// The state of the editor, and what the user can do to it.
import ./design { Design }
import ./fields { Field }
import ./guide_queue { GuideQueue }
import ./hand
import ./planner { Answer }
import ./refusal { Refusal }
import ./wording

pub table Page | title: Str | has_nudges: Bool {
  wording      | "Wording"  | false
  shape        | "Shape"    | true
  letters      | "Letters"  | true
  spacing      | "Spacing"  | true
  nibs         | "Nibs"     | false
  guide        | "Guide"    | false
}

// A + or - that may turn out to begin a number, and what to go back to if it does.
type Sign { key: Char, card: Design, has_changed: Bool, refusals: List<Refusal> }

pub type App {
  pub readonly card: Design,
  // Whether she has changed the design since opening it, even if she then changed it back.
  pub readonly has_changed: Bool = false,
  opened: ProofOnly<Design>,
  // The latest plan, which may be an earlier design's.
  pub answer: Frozen<Answer>? = none,
  pub guides: GuideQueue = GuideQueue(),
  pub readonly page: Page = :wording,
  // The rows of the Letters page. None is removed or moved while that's open, so that `selected`
  // stays on its letter.
  pub readonly letters: List<Text> = [],
  // A row of the current page.
  pub selected: Size = 0,
  // A number that's being typed into the selected field.
  pub readonly entry: Text = "",
  // The last key, if that was a + or -.
  sign: Sign? = none,
  // Each field's refusal, until it takes a number or she dismisses them. The latest is last.
  pub readonly refusals: List<Refusal> = [],
  // A message that lasts until the next key.
  pub notice: Text = "",
  // Why the design isn't saved, for as long as that lasts.
  pub save_problem: Text = "",
}
  // No change goes uncounted.
  claim @has_changed or @card == @opened
  claim if @sign is some(sign) { sign.has_changed or sign.card == @opened }

pub fn App.new(card: Design) -> App { App { card, opened: proof_only(card) } }

pub fn App.is_up_to_date(self) -> Bool { @answer?.card == @card }

pub fn App.begin_key(edit self) {
  @notice.clear()
  @guides.note_key()
}

pub fn App.change(edit self, apply: fn(edit Design)) {
  var changed = copy @card
  apply(edit changed)
  @set_card(changed)
}

fn App.set_card(edit self, take card: Design) {
  if card == @card { return }
  @card = card
  @has_changed = true
}

pub fn App.turn_page(edit self, step: Int) {
  @page = Page.all[(Int(@page) + step).floor_mod(Page.all.size)]
  if @page is :letters { @letters = @card.alphabet() }
  @selected = @next_unmeasured(0) else 0
}

pub fn App.page_fields(self) -> List<Field> {
  match @page {
    :shape => [:width, :height]
    :letters => @letters.map(letter => Field.letter(letter))
    :spacing => [
      :ascender,
      :x_height,
      :descender,
      :line_gap,
      :letter_gap,
      :word_gap,
      :large_times,
      :hang_percent,
    ]
    :wording | :nibs | :guide => []
  }
}

// Returns the field that a typed number goes to.
pub fn App.field(self) -> Field? {
  if @page is :nibs { :new_nib } else { @page_fields().get(@selected) }
}

pub fn App.type_char(edit self, char: Char) {
  // A + or - just before a number is its sign, so that nudge is taken back.
  if @sign.take() is some(sign) {
    @set_card(sign.card)
    @has_changed = sign.has_changed
    @refusals = sign.refusals
    @entry.push_char(sign.key)
  }

  @entry.push_char(if char == ',' { '.' } else { char })
}

pub fn App.delete_char(edit self) { _ = @entry.pop() }
pub fn App.cancel_entry(edit self) { @entry.clear() }

pub fn App.dismiss_messages(edit self) {
  @refusals = []
  @guides.dismiss_report()
}

// Stores the number that's being typed, if there is one. Returns false if it's refused.
pub fn App.finish_entry(edit self) -> Bool {
  typed = replace(edit @entry, "")
  typed.is_empty() or @set_field(typed.trim())
}

// The letters that the wording still needs come first, so that she can type one width after
// another.
pub fn App.next_field(edit self) {
  @selected = @next_unmeasured(@selected + 1) else min(@selected + 1, @page_fields().size - 1)
}

// Finds a letter of the wording that she hasn't measured, starting at `from` and going around.
fn App.next_unmeasured(self, from: Size) -> Size? {
  (listed, used) = (@page_fields(), Set.of(@card.used_letters()))
  for step in 0..listed.size {
    at = (from + step) % listed.size
    if listed[at] is :letter(letter) and used.has(letter) and not @card.hand.widths.has(letter) {
      return at
    }
  }

  none
}

// Goes to the letter that this key makes in a wording, if any, and lists it if it's new.
pub fn App.go_to_letter(edit self, key: Char) {
  [letter] = hand.letters_in(wording.split("{key}")) else return
  @letters.push_unique(letter)
  @selected = @letters.find(letter) else panic("it was just listed")
}

pub fn App.forget_width(edit self) {
  some(:letter(letter)) = @field() else return
  @change((edit card) => card.hand.widths.retain((other, _) => other != letter))
}

pub fn App.remove_nib(edit self) {
  nib = @card.nibs.get(@selected) else return
  @change((edit card) => card.remove_nib(nib))
}

// Choosing the same nib again goes back to the largest that works.
pub fn App.choose_nib(edit self) {
  nib = @card.nibs.get(@selected) else return
  @change((edit card) => card.chosen_nib = if card.chosen_nib == nib { none } else { nib })
}

pub fn App.toggle_sample(edit self) {
  @change((edit card) => card.hand.borrows_sample = not card.hand.borrows_sample)
  @notice = if @card.hand.borrows_sample {
    "Letters that you haven't measured now borrow their widths from a sample italic."
  } else {
    "Only your own widths are used now."
  }
}

// Whether a + or - could be the sign of the next number. Nibs has nothing to nudge, so there it's
// just part of any number that has begun.
pub fn App.takes_sign(self) -> Bool { @page.has_nudges or (@page is :nibs and @entry.is_empty()) }

// Stores the number that's being typed, and nudges the field unless that's refused.
pub fn App.press_sign(edit self, key: Char) {
  is_accepted = @finish_entry()
  @sign = Sign { key, card: @card, has_changed: @has_changed, refusals: @refusals }
  if is_accepted {
    @nudge(if key == '+' { 1 } else { -1 })
  }
}

pub fn App.forget_sign(edit self) { @sign = none }

fn App.nudge(edit self, steps: Int) {
  field = @field() else return
  if fields.nudged(@card, field, steps) is some(number) { _ = @set_field(number) }
}

fn App.set_field(edit self, typed: Str) -> Bool {
  // A number that's refused changes nothing, and becomes the latest refusal.
  claim if not result {
    identical(@card, old @card)
      and @refusals.last() is some(latest)
      and (old self).field() == latest.field
      and latest.typed == typed
  }

  // No other field's refusal goes.
  claim every earlier in old @refusals {
    (old self).field() == earlier.field or @refusals.has(earlier)
  }

  field = @field() else panic("numbers are only typed into a field")
  @refusals.retain(earlier => earlier.field != field)
  var changed = @card
  fields.set(edit changed, field, typed) catch refused {
    @refusals.push(Refusal { field, typed, expected: refused.expected })
    return false
  }

  // A new nib may move the highlighted one to another row.
  if field is :new_nib and @card.nibs.get(@selected) is some(nib) {
    @selected = changed.nibs.find(nib) else panic("adding a nib removes none")
  }

  @set_card(changed)
  true
}
