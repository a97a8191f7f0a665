// What the screen shows, and what each key does.
import extra/term_ui as ui
import extra/tui { Event, Key, Mods, Run, Style }
import ./app { App, Page }
import ./guide
import ./pages
import ./plan { Outcome }
import ./preview
import ./refusal { Refusal }

const good = Style { color: :green, bold: true }
const bad = Style { color: :red, bold: true }
const caution = Style { color: :yellow }
const status_rows = 3
const page_width = 33
const page_width_with_partners = 46

pub fn show(edit editor: App) {
  ui.intercept_keys(event => take_key(edit editor, with_one_backspace(event)))
  ui.row(() => {
    ui.column(width: :fill, () => page_titles(editor.page))
    if not editor.is_up_to_date() { ui.label("Still working…", style: caution) }
  })

  match editor.page {
    :wording => beside_preview(edit editor, pages.wording)
    :shape => beside_preview(edit editor, pages.shape)
    :letters => beside_preview(edit editor, pages.letters)
    :spacing => beside_preview(edit editor, pages.spacing)
    :nibs => beside_preview(edit editor, pages.nibs)
    :guide => ui.panel("", height: :fill, () => pages.ruling_guide(editor))
  }

  if editor.answer is some(answer) {
    status(answer.outcome)
  } else {
    ui.column(height: :fixed(status_rows), () => {})
  }

  show_refusals(editor.refusals)
  footer(editor)
  if ui.is_pressed(:char('t'), mods: :ctrl) { editor.toggle_sample() }
  if ui.is_pressed(:char('q'), mods: :ctrl) { ui.quit() }
}

// Some terminals send Ctrl-H for Backspace.
fn with_one_backspace(event: Event) -> Event {
  if event is :key(:char('h'), :ctrl) { :key(:backspace, :plain) } else { event }
}

// Handles the keys that come before a page's own. Returns false to pass one on.
fn take_key(edit editor: App, event: Event) -> Bool {
  // Ctrl-L is one of these. It's passed on, for `ui.run` to redraw.
  if event is :key(pressed, mods) and not has_job(editor.page, pressed, mods) { return false }

  editor.begin_key()
  if event is :key(:char(key), :plain) and key is '+' | '-' and editor.takes_sign() {
    editor.press_sign(key)
    return true
  }

  is_taken = take_other_key(edit editor, event)
  editor.forget_sign()
  is_taken
}

// A new shortcut needs a place here, or it won't store the number that's being typed. The last rows
// are the keys of the wording's text input.
table has_job(page: Page, key: Key, mods: Mods) -> Bool {
  _        | :char(_)                           | :plain         => true
  _        | :char('c' | 'g' | 'q' | 't' | 'z') | :ctrl          => true
  _        | :tab or :escape                    | _              => true
  _        | :up or :down or :home or :end      | :plain         => true
  _        | :page_up or :page_down             | :plain         => page is not :wording
  :guide   | _                                  | _              => false
  _        | :backspace                         | _              => true
  _        | :enter                             | :plain         => true
  _        | :delete                            | :plain         => page is :wording | :letters | :nibs
  _        | :left or :right                    | :plain         => page is :wording | :letters
  :wording | :left or :right                    | :ctrl or :alt  => true
  :wording | :enter                             | :shift or :alt => true
  :wording | :char(char)                        | :ctrl          => "abefjknpuwy_".contains("{char}")
  :wording | :char('b' | 'd' | 'f')             | :alt           => true
  :wording | :char('_')                         | :ctrl_alt      => true
  _        | _                                  | _              => false
}

fn take_other_key(edit editor: App, event: Event) -> Bool {
  is_typing = not editor.entry.is_empty()
  match event {
    :key(:char(key), :plain)
      if editor.field() is not none and is_in_number(editor.page, is_typing, key) =>
        editor.type_char(key)
    :paste(pasted) if editor.field() is not none => {
      for char in pasted.trim().chars { editor.type_char(char) }
    }
    :key(:backspace, _) if is_typing => editor.delete_char()
    :key(:escape, _) if is_typing => editor.cancel_entry()
    :key(:escape, _) => editor.dismiss_messages()
    // This goes on after a refused number too, or the next width would be stored in its place.
    :key(:char(key), :plain) if editor.page is :letters => {
      _ = editor.finish_entry()
      editor.go_to_letter(key)
    }
    // Any other key stores the number first, and does nothing more if that's refused.
    else => return not editor.finish_entry() or turns_page(edit editor, event)
  }

  true
}

// Once a number has begun, a key with no other job is part of it. So "2 1/2" is refused whole, and
// isn't stored as 2, then 1 and then 2.
table is_in_number(page: Page, is_typing: Bool, key: Char) -> Bool {
  _        | _     | '0'..='9' or '.'                     => true
  :letters | false | ','                                  => false
  _        | _     | ','                                  => true
  _        | false | _                                    => false
  :letters | true  | ' ' or '/' or '¼'..='¾' or '⅐'..='⅞' => true
  :letters | true  | _                                    => false
  :shape   | true  | 'o' or 'a' or 'd'                    => false
  _        | true  | _                                    => true
}

fn turns_page(edit editor: App, event: Event) -> Bool {
  :key(:tab, mods) = event else return false
  editor.turn_page(if mods.has_shift { -1 } else { 1 })
  true
}

fn page_titles(current: Page) {
  ui.styled_text(
    runs: Page.all.map(page => Run {
      text: " {page.title} ",
      style: Style { reverse: page == current, bold: page == current },
    }),
    wraps: false,
  )
}

fn shows_partners(editor: App) -> Bool {
  editor.page is :nibs and editor.card.has_large_paragraph()
}

fn beside_preview(edit editor: App, page: fn(edit App)) {
  width = if shows_partners(editor) { page_width_with_partners } else { page_width }
  ui.row(height: :fill, () => {
    ui.panel(editor.page.title, width: :fixed(width), () => page(edit editor))
    ui.panel(preview_title(editor), width: :fill, () => ui.canvas((edit frame) => {
      if editor.answer?.outcome is some(:planned(made)) {
        preview.draw_layout(edit frame, made.layout)
      } else {
        preview.draw_outline(edit frame, editor.card.shape)
      }
    }))
  })
}

fn preview_title(editor: App) -> Text {
  shape = editor.card.shape
  (width, height) = (shape.width.text(), shape.height.text())
  size = "{width.without_trailing_zeros()} × {height.without_trailing_zeros()} mm"
  some(:planned(made)) = editor.answer?.outcome else return "{size} {shape.outline.name}"

  // Beside the wider Nibs page, the nib's size would be cut short, and so be misread.
  if shows_partners(editor) { return "{size} {shape.outline.name}" }
  chosen = if editor.card.chosen_nib is none { "" } else { "chosen " }
  "{size} {shape.outline.name}, {chosen}{guide.nib_name(made.layout.pens.nib)} nib"
}

// Each message has one row, so that the preview keeps its size unless there are more than three.
// The guide has them in full.
fn status(outcome: Outcome) {
  warnings = if outcome is :planned(made) { guide.warnings(made) } else { List<Text>() }
  ui.column(height: :fixed(max(status_rows, 1 + warnings.size)), () => {
    :planned(made) = outcome else {
      ui.label(guide.verdict(outcome), style: caution)
      if outcome is :unmeasured(_) {
        ui.label("Enter them on the Letters page, or press Ctrl-T to try sample widths.")
      }

      return
    }

    ui.label(guide.verdict(outcome), style: if made.largest is none { bad } else { good })
    for warning in warnings {
      ui.label(warning, style: if made.layout.overflow.is_empty() { caution } else { bad })
    }
  })
}

fn show_refusals(refusals: [Refusal]) {
  [.., latest] = refusals else return
  earlier = refusals[..refusals.size - 1]
  ui.with_size(height: :fit, (columns, _) => {
    ui.text(latest.sentence(columns), style: bad)
    if not earlier.is_empty() { ui.label(refusal.summary(earlier, columns), style: bad) }
  })
}

fn footer(editor: App) {
  if not editor.save_problem.is_empty() { ui.label(editor.save_problem, style: bad) }
  if not editor.guides_owed.is_empty() {
    ui.label("The guide isn't saved yet. It's waiting for its layout.", style: caution)
  }

  if editor.late_notice() is some(notice) { ui.text(notice, style: caution) }
  if editor.notice.is_empty() {
    ui.label(
      "Tab next page   Ctrl-G save guide   Ctrl-T sample widths   Ctrl-Q quit",
      style: ui.theme().muted,
    )
  } else {
    ui.text(editor.notice, style: Style { bold: true })
  }
}
