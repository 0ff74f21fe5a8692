// What the screen shows, and what each key does.
import extra/term_ui as ui
import ./app { App }
import ./dialog
import ./timetable

pub fn show(edit app: App) {
  timetable.show(edit app)
  handle_keys(edit app)
  ui.key_help()
  show_form(edit app)
}

fn handle_keys(edit app: App) {
  if ui.is_pressed(:enter, help: "actual") { app.begin_actual() }
  if ui.is_pressed(:char('a'), help: "add") { app.begin_item() }
  if ui.is_pressed(:char('b'), help: "bulletin") { app.begin_bulletin() }
  if ui.is_pressed(:char('e'), help: "edit") { app.begin_change() }
  if ui.is_pressed(:char('q'), help: "quit") { ui.quit() }
}

fn show_form(edit app: App) {
  edit form = app.form else return
  match dialog.show(edit form, app.order) {
    :open => {}
    :submitted => app.submit()
    :canceled => app.form = none
  }
}
