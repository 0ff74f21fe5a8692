// Short ways to write the values that tests use.
import ./row { Actual, Importance, Row }
import ./seconds { ClockTime, Length }

pub fn at(time: Str) -> ClockTime { seconds.parse_time(time) else panic("{time} isn't a time") }

pub fn item(
  title: Str,
  length: Length,
  overlap: Length = 0,
  importance: Importance = :normal,
) -> Row {
  Row { title, role: :item(importance), length, overlap }
}

pub fn forecast(time: ClockTime, length: Length = 120) -> Row {
  Row { title: "Forecast", role: :bulletin(time), length }
}

pub fn aired(row: Row, length: Length) -> Row { Row { ..row, actual: Actual { length } } }
