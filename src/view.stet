// What the screen shows, and what each key does.
import extra/term_ui as ui
import extra/tui { Run, Style }
import ./app { App, Page }
import ./guide
import ./pages
import ./plan { Outcome }
import ./preview

const good = Style { color: :green, bold: true }
const bad = Style { color: :red, bold: true }
const caution = Style { color: :yellow }
const page_width = 33

pub fn show(edit editor: App) {
  ui.intercept_keys(event => {
    match event {
      :key(:tab, :plain) => editor.turn_page(1)
      :key(:tab, :shift) => editor.turn_page(-1)
      else => return false
    }

    true
  })

  page_titles(editor.page)
  match editor.page {
    :wording => beside_preview(edit editor, pages.wording)
    :shape => beside_preview(edit editor, pages.shape)
    :guide => ui.panel("", height: :fill, () => pages.ruling_guide(editor.outcome))
  }

  status(editor.outcome)
  ui.label("Tab next page   Ctrl-Q quit", style: ui.theme().muted)
  if ui.is_pressed(:char('q'), mods: :ctrl) { ui.quit() }
}

fn page_titles(current: Page) {
  ui.styled_text(
    runs: Page.all.map(page => Run {
      text: " {page.title} ",
      style: Style { reverse: page == current, bold: page == current },
    }),
    wraps: false,
  )
}

fn beside_preview(edit editor: App, page: fn(edit App)) {
  ui.row(height: :fill, () => {
    ui.panel(editor.page.title, width: :fixed(page_width), () => page(edit editor))
    ui.panel(preview_title(editor), width: :fill, () => ui.canvas((edit frame) => {
      if editor.outcome is :planned(made) {
        preview.draw_layout(edit frame, made.layout)
      } else {
        preview.draw_outline(edit frame, editor.card.shape)
      }
    }))
  })
}

fn preview_title(editor: App) -> Text {
  shape = editor.card.shape
  (width, height) = (shape.width.text(), shape.height.text())
  size = "{width.without_trailing_zeros()} × {height.without_trailing_zeros()} mm"
  :planned(made) = editor.outcome else return "{size} {shape.outline.name}"
  "{size} {shape.outline.name}, {guide.nib_name(made.layout.pen.nib)} nib"
}

// Each message has one row, so that the preview keeps its size. The guide has them in full.
fn status(outcome: Outcome) {
  ui.column(height: :fixed(3), () => {
    :planned(made) = outcome else return ui.text(guide.verdict(outcome), style: caution)
    ui.label(guide.verdict(outcome), style: if made.largest is none { bad } else { good })
    for warning in guide.warnings(made) {
      ui.label(warning, style: if made.layout.overflow.is_empty() { caution } else { bad })
    }
  })
}
