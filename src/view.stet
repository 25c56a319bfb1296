// What the screen shows, and what each key does.
import extra/term_ui as ui
import ./app { App }
import ./map_view

// This runs again after every key or timer, so change the state only inside a handler, such as
// `if ui.is_pressed(…)` or `if ui.every(…)`.
pub fn show(app: App) {
  ui.label("World {app.seed}")
  ui.canvas((edit frame) => map_view.draw(edit frame, app.island))
  if ui.is_pressed(:char('q'), help: "quit") { ui.quit() }
  ui.key_help()
}
