// Returns the text on the screen after these keys are typed.
fn screen_after(keys: Str) -> Text {
  var app = App {}, session = ui.Session.new((80, 24))
  session.send_keys(keys)
  frame = session.render((edit provider) => with ui.View = edit provider { show(edit app) })
  frame.text()
}

test "a key chooses the shape" {
  expect screen_after("").contains("╭ oval ─")
  expect screen_after("a").contains("╭ arch ─")
  expect screen_after("d").contains("╭ diamond ─")
}
