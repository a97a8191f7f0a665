// What the screen shows.
import extra/term_ui as ui
import extra/tui { Run, Style }
import ./app { App, Page }
import ./guide
import ./pages
import ./plan { Outcome }
import ./preview
import ./refusal { Refusal }

const good = Style { color: :green, bold: true }
const bad = Style { color: :red, bold: true }
const caution = Style { color: :yellow }
const status_rows = 3
const page_width = 33
const page_width_with_partners = 46

pub fn show(edit editor: App) {
  ui.row(() => {
    ui.column(width: :fill, () => page_titles(editor.page))
    if not editor.is_up_to_date() { ui.label("Still working…", style: caution) }
  })

  match editor.page {
    :wording => beside_preview(edit editor, pages.wording)
    :shape => beside_preview(edit editor, pages.shape)
    :letters => beside_preview(edit editor, pages.letters)
    :spacing => beside_preview(edit editor, pages.spacing)
    :nibs => beside_preview(edit editor, pages.nibs)
    :guide => ui.panel("", height: :fill, () => pages.ruling_guide(editor))
  }

  if editor.answer?.outcome is some(outcome) {
    status(outcome)
  } else {
    ui.column(height: :fixed(status_rows), () => if editor.answer is not none {
      ui.label("The program failed to lay these words out.", style: caution)
    })
  }

  show_refusals(editor.entry.refusals)
  footer(editor)
}

fn page_titles(current: Page) {
  ui.styled_text(
    runs: Page.all.map(page => Run {
      text: " {page.title} ",
      style: Style { reverse: page == current, bold: page == current },
    }),
    wraps: false,
  )
}

fn shows_partners(editor: App) -> Bool {
  editor.page is :nibs and editor.card().has_large_paragraph()
}

fn beside_preview(edit editor: App, page: fn(edit App)) {
  width = if shows_partners(editor) { page_width_with_partners } else { page_width }
  ui.row(height: :fill, () => {
    ui.panel(editor.page.title, width: :fixed(width), () => page(edit editor))
    ui.panel(preview_title(editor), width: :fill, () => ui.canvas((edit frame) => {
      if editor.answer?.outcome is some(:planned(made)) {
        preview.draw_layout(edit frame, made.layout)
      } else {
        preview.draw_outline(edit frame, editor.card().shape)
      }
    }))
  })
}

fn preview_title(editor: App) -> Text {
  shape = editor.card().shape
  (width, height) = (shape.width.text(), shape.height.text())
  size = "{width.without_trailing_zeros()} × {height.without_trailing_zeros()} mm"
  some(:planned(made)) = editor.answer?.outcome else return "{size} {shape.outline.name}"

  // Beside the wider Nibs page, the nib's size would be cut short, and so be misread.
  if shows_partners(editor) { return "{size} {shape.outline.name}" }
  chosen = if editor.card().chosen_nib is none { "" } else { "chosen " }
  "{size} {shape.outline.name}, {chosen}{guide.nib_name(made.layout.pens.nib)} nib"
}

// Each message has one row, so that the preview keeps its size unless there are more than three.
// The guide has them in full.
fn status(outcome: Outcome) {
  warnings = if outcome is :planned(made) { guide.warnings(made) } else { List<Text>() }
  ui.column(height: :fixed(max(status_rows, 1 + warnings.size)), () => {
    :planned(made) = outcome else {
      ui.label(guide.verdict(outcome), style: caution)
      if outcome is :unmeasured(_) {
        ui.label("Enter them on the Letters page, or press Ctrl-T to try sample widths.")
      }

      return
    }

    ui.label(guide.verdict(outcome), style: if made.largest is none { bad } else { good })
    for warning in warnings {
      ui.label(warning, style: if made.layout.overflow.is_empty() { caution } else { bad })
    }
  })
}

fn show_refusals(refusals: [Refusal]) {
  [.., latest] = refusals else return
  earlier = refusals[..refusals.size - 1]
  ui.with_size(height: :fit, (columns, _) => {
    ui.text(latest.sentence(columns), style: bad)
    if not earlier.is_empty() { ui.label(refusal.summary(earlier, columns), style: bad) }
  })
}

fn footer(editor: App) {
  if not editor.save_problem.is_empty() { ui.label(editor.save_problem, style: bad) }
  if not editor.guides.owed.is_empty() {
    ui.label("The guide isn't saved yet. It's waiting for its layout.", style: caution)
  }

  var notice = editor.notice
  if editor.guides.report is some(report) {
    message = report.message(editor.card())
    if report.is_late { ui.text(message, style: caution) } else { notice = message }
  }

  if notice.is_empty() {
    ui.label(
      "Tab next page   Ctrl-G save guide   Ctrl-T sample widths   Ctrl-Q quit",
      style: ui.theme().muted,
    )
  } else {
    ui.text(notice, style: Style { bold: true })
  }
}
