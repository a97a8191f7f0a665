// The state of the editor, and what the user can do to it.
import ./design { Design }
import ./draft { Draft }
import ./entry { Entry, can_go_back }
import ./fields { Field }
import ./guide_queue { GuideQueue }
import ./hand
import ./pen { Nib }
import ./planner { Answer }
import ./wording

pub table Page | title: Str | has_nudges: Bool {
  wording      | "Wording"  | false
  shape        | "Shape"    | true
  letters      | "Letters"  | true
  spacing      | "Spacing"  | true
  nibs         | "Nibs"     | false
  guide        | "Guide"    | false
}

pub type App {
  pub readonly draft: Draft,
  opened: ProofOnly<Design>,
  pub readonly entry: Entry = Entry(),
  pub guides: GuideQueue = GuideQueue(),
  // The latest plan, which may be an earlier design's.
  pub answer: Frozen<Answer>? = none,
  pub readonly page: Page = :wording,
  // The rows of the Letters page. None is removed or moved while that's open, so that `selected`
  // stays on its letter.
  pub readonly letters: List<Text> = [],
  // A row of the current page.
  pub selected: Size = 0,
  // A message that lasts until the next key.
  pub readonly notice: Text = "",
  // Why the design isn't saved, for as long as that lasts.
  pub save_problem: Text = "",
}
  // No change goes uncounted.
  claim @draft.has_changed or @draft.card == @opened
  claim can_go_back(@entry, @opened)

pub fn App.new(card: Design) -> App { App { draft: Draft(card), opened: proof_only(card) } }

pub fn App.card(self) -> read Design { @draft.card }

pub fn App.is_up_to_date(self) -> Bool { @answer?.card == @card() }

pub fn App.begin_key(edit self) {
  @notice.clear()
  @guides.note_key()
}

pub fn App.change(edit self, apply: fn(edit Design)) {
  var changed = copy @draft.card
  apply(edit changed)
  @draft.set_card(changed)
}

pub fn App.turn_page(edit self, step: Int) {
  @page = Page.all[(Int(@page) + step).floor_mod(Page.all.size)]
  if @page is :letters { @letters = @card().alphabet() }
  @selected = @next_unmeasured(0) else 0
}

pub fn App.page_fields(self) -> List<Field> {
  match @page {
    :shape => [:width, :height]
    :letters => @letters.map(letter => Field.letter(letter))
    :spacing => [
      :ascender,
      :x_height,
      :descender,
      :line_gap,
      :letter_gap,
      :word_gap,
      :large_times,
      :hang_percent,
    ]
    :wording | :nibs | :guide => []
  }
}

// Returns the field that a typed number goes to.
pub fn App.field(self) -> Field? {
  if @page is :nibs { :new_nib } else { @page_fields().get(@selected) }
}

fn App.typing_field(self) -> Field { @field() else panic("numbers are only typed into a field") }

pub fn App.type_char(edit self, char: Char) { @entry.type_char(edit @draft, char) }
pub fn App.press_sign(edit self, key: Char) { @entry.press_sign(edit @draft, @typing_field(), key) }
pub fn App.forget_sign(edit self) { @entry.forget_sign() }
pub fn App.erase(edit self) { @entry.erase() }
pub fn App.drop_number(edit self) { @entry.drop_number() }

pub fn App.dismiss_messages(edit self) {
  @entry.dismiss_refusals()
  @guides.dismiss_report()
}

// Stores the number that's being typed, if there is one. Returns false if it's refused.
pub fn App.finish_entry(edit self) -> Bool {
  claim if not result {
    identical(@draft, old @draft) and @entry.refusals.last()?.field == (old self).field()
  }

  if not @entry.is_typing() { return true }
  highlighted: Nib? = if @page is :nibs { @card().nibs.get(@selected) } else { none }
  if not @entry.finish(edit @draft, @typing_field()) { return false }

  // A new nib may move the highlighted one to another row.
  if highlighted is some(nib) {
    @selected = @card().nibs.find(nib) else panic("adding a nib removes none")
  }

  true
}

// The letters that the wording still needs come first, so that she can type one width after
// another.
pub fn App.next_field(edit self) {
  @selected = @next_unmeasured(@selected + 1) else min(@selected + 1, @page_fields().size - 1)
}

// Finds a letter of the wording that she hasn't measured, starting at `from` and going around.
fn App.next_unmeasured(self, from: Size) -> Size? {
  (listed, used) = (@page_fields(), Set.of(@card().used_letters()))
  for step in 0..listed.size {
    at = (from + step) % listed.size
    if listed[at] is :letter(letter) and used.has(letter) and not @card().hand.widths.has(letter) {
      return at
    }
  }

  none
}

// Goes to the letter that this key makes in a wording, if any, and lists it if it's new.
pub fn App.go_to_letter(edit self, key: Char) {
  [letter] = hand.letters_in(wording.split("{key}")) else return
  @letters.push_unique(letter)
  @selected = @letters.find(letter) else panic("it was just listed")
}

pub fn App.forget_width(edit self) {
  some(:letter(letter)) = @field() else return
  @change((edit card) => card.hand.widths.retain((other, _) => other != letter))
}

pub fn App.remove_nib(edit self) {
  nib = @card().nibs.get(@selected) else return
  @change((edit card) => card.remove_nib(nib))
}

// Choosing the same nib again goes back to the largest that works.
pub fn App.choose_nib(edit self) {
  nib = @card().nibs.get(@selected) else return
  @change((edit card) => card.chosen_nib = if card.chosen_nib == nib { none } else { nib })
}

pub fn App.toggle_sample(edit self) {
  @change((edit card) => card.hand.borrows_sample = not card.hand.borrows_sample)
  @notice = if @card().hand.borrows_sample {
    "Letters that you haven't measured now borrow their widths from a sample italic."
  } else {
    "Only your own widths are used now."
  }
}
