// What the screen shows, and what each key does.
import time { Date }
import extra/term_ui as ui
import extra/tui { Style }
import ./advice_panel
import ./app { App, Reach }
import ./dialog
import ./music { Music }
import ./order { Order }
import ./plan_report
import ./timetable { gap_style, on_time_style, overrun_style }

// This has to fit in 80 columns.
const help = "Enter actual  a add  b bulletin  e edit  d delete  [ ] move  u undo  q quit"
pub const hint_time = 3s

// The top line counts the day's gaps and overruns, since some may be scrolled out of sight.
pub fn heading(date: Date, order: Order, save_problem: Str?) {
  slots = order.slots()
  gaps = slots.count(slot => slot.margin() > 0)
  overruns = slots.count(slot => slot.margin() < 0)
  ui.row(gap: 2, () => {
    if save_problem is some(problem) {
      ui.label("NOT SAVED: {problem}", style: Style { color: :red, reverse: true }, width: :fill)
    } else {
      ui.label("Running order for {date}", style: Style { bold: true }, width: :fill)
    }

    ui.label(gaps.with_noun("gap", "gaps"), style: count_style(gaps, gap_style))
    ui.label(overruns.with_noun("overrun", "overruns"), style: count_style(overruns, overrun_style))
  })
}

fn count_style(count: Size, warning: Style) -> Style {
  if count == 0 { on_time_style } else { warning }
}

pub fn show(edit app: App, music: Music) {
  ui.with_size((_, lines) => {
    timetable.show(edit app)
    advice_panel.show(app, music, lines / 2)
  })

  handle_keys(edit app, music)
  status_line(edit app)
  show_form(edit app, music)
}

fn handle_keys(edit app: App, music: Music) {
  // A hint is about one key, and may be untrue after the next.
  ui.intercept_keys(_ => {
    app.hint.clear()
    false
  })

  if ui.is_pressed(:enter) { app.begin_actual() }
  if ui.is_pressed(:char('a')) { app.begin_item() }
  if ui.is_pressed(:char('b')) { app.begin_bulletin() }
  if ui.is_pressed(:char('e')) { app.begin_change() }
  if ui.is_pressed(:char('d')) { app.delete_item() }
  if ui.is_pressed(:char('D')) { app.delete_row() }
  if ui.is_pressed(:char('[')) { app.move_item(:up) }
  if ui.is_pressed(:char(']')) { app.move_item(:down) }
  if ui.is_pressed(:char('c')) { app.accept_cuts(music) }
  if ui.is_pressed(:char('f')) { app.accept_songs(music) }
  if ui.is_pressed(:char('n')) { app.pass_over_songs(music) }
  if ui.is_pressed(:char('s')) { app.accept_swap(music) }
  if ui.is_pressed(:char('p')) { plan(edit app, :this_gap, music) }
  if ui.is_pressed(:char('P')) { plan(edit app, :rest_of_day, music) }
  if ui.is_pressed(:char('u')) { app.undo() }
  if ui.is_pressed(:char('q')) { ui.quit() }
}

fn plan(edit app: App, reach: Reach, music: Music) {
  tally = app.plan(reach, music)
  app.hint = plan_report.text(tally, reach, app, music)
}

fn status_line(edit app: App) {
  if app.hint.is_empty() { return ui.label(help, style: ui.theme().muted) }
  ui.label(app.hint, style: Style { color: :yellow })

  // The timer is named after the hint, so that a new one gets its full time.
  if ui.after(app.hint, hint_time) { app.hint.clear() }
}

fn show_form(edit app: App, music: Music) {
  edit form = app.form else return
  match dialog.show(edit form, app.order) {
    :open => {}
    :submitted => app.submit(music)
    :canceled => app.form = none
  }
}
