// The pages of the editor. Their widgets get the keys that keys.stet passes on.
import extra/term_ui as ui
import extra/tui { Style }
import ./app { App }
import ./fields { Field }
import ./guide
import ./partner
import ./pen { Nib }
import ./plan { Trial }
import ./design { Design }

fn hint(text: Str) { ui.text(text, style: ui.theme().muted) }

pub fn wording(edit editor: App) {
  var typed = editor.card().wording
  ui.column(height: :fill, () => ui.with_size((_, rows) => {
    _ = ui.text_input(
      "wording",
      edit typed,
      placeholder: "Type the wording",
      max_rows: max(rows, 2),
      submits_on_enter: false,
    )
  }))

  if typed != editor.card().wording { editor.change((edit card) => card.wording = typed) }
  hint("Ann~Lee ties words together.\nEnter forces a new line.\n^Ann starts a large paragraph")
}

pub fn shape(edit editor: App) {
  field_list(edit editor, "In millimeters")
  hint("o oval   a arch   d diamond")
}

pub fn letters(edit editor: App) {
  hint("Widths, in nib widths")
  (alphabet, used) = (editor.letters, Set.of(editor.card().used_letters()))
  editor.selected = ui.grid("letters", alphabet.size, editor.selected, 4, at => {
    letter = alphabet[at]
    is_measured = editor.card().hand.widths.has(letter)
    is_needed = used.has(letter) and not is_measured
    width = field_text(editor, at, :letter(letter))
    style = Style {
      color: if is_needed { :yellow } else { :usual },
      dim: not is_measured and not is_needed,
    }

    ui.label("{letter}{if is_needed { "?" } else { " " }}{width}", style: style)
  })

  hint("""
    ? marks what the wording needs
    Press a letter to go to it.
    Arrows reach digits and . + -
    Type its width, then Enter.
    +/- adjust   Del forget
    """)
}

pub fn spacing(edit editor: App) { field_list(edit editor, "In nib widths") }

fn field_list(edit editor: App, unit: Str) {
  hint(unit)
  listed = editor.page_fields()
  editor.selected = ui.list(editor.page.name, listed.size, editor.selected, at => {
    field = listed[at]
    ui.row(() => {
      ui.label(fields.title(field), width: :fill)
      ui.label(field_text(editor, at, field))
    })
  })

  hint("↑↓ choose   +/- adjust\nType a number, then Enter.")
}

fn field_text(editor: App, at: Size, field: Field) -> Text {
  is_typing = at == editor.selected and editor.entry.is_typing()
  if is_typing { "{editor.entry.typed}_" } else { fields.value(editor.card(), field) }
}

pub fn nibs(edit editor: App) {
  (listed, has_large) = (editor.card().nibs, editor.card().has_large_paragraph())
  editor.selected = ui.list("nibs", listed.size, editor.selected, at => {
    nib = listed[at]
    star = if editor.card().chosen_nib == nib { "*" } else { " " }
    pairing = if has_large { partner_text(editor.card(), nib) } else { "" }
    ui.label("{star}{guide.nib_name(nib).pad_start(8)}{pairing}  {trial_text(editor, nib)}")
  })

  ui.label("Add a nib: {editor.entry.typed}_ mm")
  hint("Type its width, then Enter.\nSpace choose (*) or let go\nDel remove")
}

fn partner_text(card: Design, nib: Nib) -> Text {
  other = partner.of(card, nib) else return " has no partner"
  " with {guide.nib_name(other).pad_end(7)}"
}

fn trial_text(editor: App, nib: Nib) -> Text {
  outcome = editor.answer?.outcome else return ""
  match outcome {
    :planned(made) => how_it_fares(nib, made.trials, made.largest)
    :no_partner(lack) => how_it_fares(nib, lack.trials, lack.largest)
    :no_words | :unmeasured(_) | :no_nibs => ""
  }
}

// The trials may be from before she added or removed a nib.
fn how_it_fares(nib: Nib, trials: [Trial], largest: Nib?) -> Text {
  over = trials.first_where(trial => trial.nib == nib)?.words_over else return ""
  if over > 0 { return "{over.with_noun("word", "words")} over" }
  if largest == nib { "largest that works" } else { "works" }
}

pub fn ruling_guide(editor: App) {
  // She may rule from this page, or copy it, so it never has an earlier design's guide.
  claim before guide.text(made) {
    editor.answer is some(answer)
      and answer.card == editor.draft.card
      and answer.outcome == some(:planned(made))
  }

  if not editor.is_up_to_date() { return hint("Still working on the guide…") }
  some(:planned(made)) = editor.answer?.outcome else return hint("There's nothing to rule yet.")
  text = guide.text(made)
  lines = text.lines()
  ui.scroll_list("guide", lines.size, at => ui.text(lines[at]))
}
