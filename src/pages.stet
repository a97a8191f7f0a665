// The pages of the editor, each with its own keys.
import extra/term_ui as ui
import ./app { App }
import ./guide
import ./plan { Outcome }

fn hint(text: Str) { ui.text(text, style: ui.theme().muted) }

pub fn wording(edit editor: App) {
  var typed = editor.card.wording
  ui.column(height: :fill, () => ui.with_size((_, rows) => {
    _ = ui.text_input(
      "wording",
      edit typed,
      placeholder: "Type the wording",
      max_rows: max(rows, 2),
      submits_on_enter: false,
    )
  }))

  if typed != editor.card.wording { editor.change((edit card) => card.wording = typed) }
  hint("Ann~Lee ties words together.\nEnter forces a new line.")
}

pub fn shape(edit editor: App) {
  ui.spacer()
  hint("o oval   a arch   d diamond")
  if ui.is_pressed(:char('o')) { editor.change((edit card) => card.shape.outline = :oval) }
  if ui.is_pressed(:char('a')) { editor.change((edit card) => card.shape.outline = :arch) }
  if ui.is_pressed(:char('d')) { editor.change((edit card) => card.shape.outline = :diamond) }
}

pub fn ruling_guide(outcome: Outcome) {
  :planned(made) = outcome else return hint("There's nothing to rule yet.")
  text = guide.text(made)
  lines = text.lines()
  ui.scroll_list("guide", lines.size, at => ui.text(lines[at]))
}
