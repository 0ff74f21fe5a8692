// What the screen shows, and what each key does.
import extra/term_ui as ui
import ./app { App }
import ./timetable

pub fn show(edit app: App) {
  timetable.show(edit app)
  if ui.is_pressed(:char('q'), help: "quit") { ui.quit() }
  ui.key_help()
}
