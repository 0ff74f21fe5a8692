// The station's folder, which has:
// - songs.csv, the library
// - repeats.json, the limit on repeats
// - a running order for each day, as in 2027-01-07.json
// - a log for each day, as in 2027-01-07-log.csv, which is made from its running order
import io
import json
import time { Date }
import ./air_log
import ./library { Library }
import ./music { Music, plays }
import ./order { Order }
import ./repeats { Limit, Play }
import ./seconds
import ./turn

const first_sign_on = 6 * seconds.hour

pub data BadFile { name: Text, reason: LogLine }

BadFile is Shown {
  fn text(self) -> LogLine { "{@name}: {@reason}" }
}

fn read_if_there(folder: Path, name: Str) -> Text? {
  io.read_text("{folder}/{name}") catch io.Error { reason: :missing, .. } { none }
}

fn order_name(date: Date) -> Text { "{date}.json" }

fn log_name(date: Date) -> Text { "{date}-log.csv" }

fn read_order(folder: Path, date: Date) -> Order? {
  name = order_name(date)
  text = try read_if_there(folder, name)
  json.decode_saved<Order>(text) catch e { fail BadFile { name, reason: "{e}" } }
}

fn saved_dates(folder: Path) -> List<Date> {
  io.list_names(folder).filter_map(name => Date.parse(try name.strip_suffix(".json")))
}

// A new day begins with the sign-on and the bulletins of the last day before it.
pub fn open_order(folder: Path, date: Date) -> Order {
  if read_order(folder, date) is some(saved) { return saved }
  if saved_dates(folder).filter(other => other < date).max() is some(previous)
      and read_order(folder, previous) is some(pattern) {
    return pattern.bulletins_only()
  }

  Order.new(first_sign_on)
}

pub fn read_music(folder: Path, date: Date) -> Music {
  limit = read_limit(folder)
  Library { songs, artists } = read_library(folder)
  var music = Music { songs, artists, limit }

  // A day's clock runs for two days.
  rest_days = limit.rest().ceil_div(seconds.day) + 2
  for other in saved_dates(folder) {
    days = time.days_between(date, other)
    if days == 0 or days.abs() > max(rest_days, turn.days) { continue }
    its_plays = read_plays(folder, other, days)
    if days.abs() <= rest_days { music.other_days.extend(its_plays) }
    if days.abs() <= turn.days { music.turn_days.extend(its_plays) }
  }

  music
}

fn read_library(folder: Path) -> Library {
  name = "songs.csv"
  text = read_if_there(folder, name) else ""
  library.parse(text) catch e { fail BadFile { name, reason: "{e}" } }
}

// A misspelled field is refused, or the station's limit would silently become the default.
fn read_limit(folder: Path) -> Limit {
  name = "repeats.json"
  text = read_if_there(folder, name) else return Limit {}
  json.decode_strict<Limit>(text) catch e { fail BadFile { name, reason: "{e}" } }
}

// Returns the plays of a date that's `days` after the open one, by the open one's clock.
fn read_plays(folder: Path, date: Date, days: Int) -> List<Play> {
  order = read_order(folder, date) else return []
  plays(order).map(play => Play { key: play.key, time: play.time + days * seconds.day })
}

pub fn save(folder: Path, date: Date, order: Order) {
  // No failure is hidden from the caller, which has to tell the presenter.
  claim if succeeds { io.save.calls.size == 2 and io.save never failed }

  io.save("{folder}/{order_name(date)}", json.pretty(json.encode(order)) + "\n")
  io.save("{folder}/{log_name(date)}", air_log.to_csv(order))
}

// Whether a saved order's log is missing or behind, as it is after a crash in the middle of `save`.
pub fn is_log_stale(folder: Path, date: Date, order: Order) -> Bool {
  if not io.exists("{folder}/{order_name(date)}") { return false }
  log = io.read("{folder}/{log_name(date)}") catch io.Error { reason: :missing, .. } { return true }
  log != air_log.to_csv(order).bytes
}
