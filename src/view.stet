// What the screen shows, and what each key does.
import extra/term_ui as ui
import ./app { App }
import ./preview

pub fn show(edit app: App) {
  ui.panel(app.shape.outline.name, height: :fill, () => {
    ui.canvas((edit frame) => preview.draw(edit frame, app.shape))
  })

  if ui.is_pressed(:char('o'), help: "oval") { app.shape.outline = :oval }
  if ui.is_pressed(:char('a'), help: "arch") { app.shape.outline = :arch }
  if ui.is_pressed(:char('d'), help: "diamond") { app.shape.outline = :diamond }
  if ui.is_pressed(:char('q'), mods: :ctrl, help: "quit") { ui.quit() }
  ui.key_help()
}
