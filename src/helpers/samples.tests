// Short ways to write the values that tests use.
import ../library { Song }
import ../order { Order }
import ../row { Actual, Importance, Row }
import ../seconds { ClockTime, Length }

// The marks that are one letter in a title, as README.md lists them.
pub const marks: List<Text> = ["\u{27}", "\u{60}", "\u{2018}", "\u{2019}", "\u{2bb}", "\u{2bc}"]

pub fn at(time: Str) -> ClockTime { seconds.parse_time(time) else panic("{time} isn't a time") }

pub fn item(
  title: Str,
  length: Length,
  overlap: Length = 0,
  importance: Importance = :normal,
) -> Row {
  Row { title, role: :item(importance), length, overlap }
}

pub fn forecast(time: ClockTime, length: Length = 120) -> Row {
  Row { title: "Forecast", role: :bulletin(time), length }
}

// Each lasts 3:00.
pub fn forecasts(times: [Str]) -> List<Row> { times.map(time => forecast(at(time), 180)) }

pub fn with_actual(row: Row, length: Length) -> Row { Row { ..row, actual: Actual { length } } }

// From a sign-on at 06:00, these leave gaps of 3:20 and 3:00.
pub fn morning() -> List<Row> {
  [item("Talk", 700), forecast(at("6:15"), 180), item("Notices", 540), forecast(at("6:30"), 180)]
}

// Makes an order that signs on at midnight.
pub fn order_of(rows: [Row]) -> Order {
  var built = Order.new(0)
  for row in rows {
    if row.is_bulletin() {
      _ = built.add_bulletin(row) catch _ { panic("that time is taken") }
    }
  }

  for index, row in rows {
    if not row.is_bulletin() { built.add_item(index, row) }
  }

  built
}

pub fn titles(rows: [Row]) -> Text { rows.map(row => row.title).join(" ") }

pub const three_songs: List<Song> = [
  Song("Reef", 200, 10),
  Song("Lagoon", 205, 20),
  Song("Canoe", 150, 0),
]

// Only Star has a fade.
pub const seven_songs_csv = """
  title,length,fade
  Reef,4:00,
  Lagoon,5:00,
  Palm,6:00,
  Tide,3:00,
  Canoe,3:30,
  Star,2:45,0:20
  Moon,2:30,
  """

pub const eight_songs_csv: Text = "{seven_songs_csv}\nShell,2:50,0:15"

fn songs_in(csv: Str) -> List<Song> {
  library.parse(csv).songs catch e { panic("{e}") }
}

pub const seven_songs = songs_in(seven_songs_csv)
pub const eight_songs = songs_in(eight_songs_csv)

const notice = item("Notice", 90, 10, :essential)

// Makes a row for each word: one of the eight songs, a normal 2:00 Talk, an essential 1:30 Notice
// that may lose 0:10, or a 3:00 Forecast at `time`.
pub fn rows_named(words: Str, time: Str) -> List<Row> {
  known = eight_songs.map(song => song.to_row()) + [item("Talk", 120), notice] + forecasts([time])
  words.words().map(title => known.first_where(row => row.title == title) else panic("no {title}"))
}
