// Drives the whole program on a simulated machine. Call these inside `scenarios.run`.
import json
import extra/tui
import server/scenarios { HostProcess, becomes_true, read_file, start_command, write_file }
import ../order { Order }
import ../row { Row }
import ./samples { at, order_of }

pub const day_file = "radio/2027-01-07.json"
pub const log_file = "radio/2027-01-07-log.csv"

pub fn open_day(date: Str = "2027-01-07") -> HostProcess {
  start_command("radio --date {date}", has_terminal: true)
}

pub fn screen(window: HostProcess) -> Text {
  var pane = tui.Pane.new(80, 24, 0)
  _ = pane.push(window.terminal_output().bytes)
  pane.frame(0).text()
}

// Types the keys, and waits for the screen to show the text.
pub fn press(window: HostProcess, keys: Str, expected: Str) {
  window.type_text(keys)
  expect becomes_true(2s, () => screen(window).contains(expected))
}

pub fn write_day(date: Str, sign_on: Str, rows: [Row]) {
  var day = order_of(rows)
  day.set_sign_on(at(sign_on))
  write_file("radio/{date}.json", json.encode(day))
}

pub fn quit_and_read_rows(window: HostProcess, date: Str = "2027-01-07") -> List<Row> {
  window.type_text("q")
  expect window.wait_for_exit(2s) == 0
  saved = read_file("radio/{date}.json") else panic("the day wasn't saved")
  (json.decode_saved<Order>(saved) catch e { panic("{e}") }).rows
}
