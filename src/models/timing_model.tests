// A plain way to time a day, written from NOTES.md, and small days to try it on. It has to stay
// free of the code that it checks, so it reads only the rows' fields.
import ../row { Actual, Importance, Row }

pub data Timed { row: Row, start: Int, latest: Int?, on_air: Int, margin: Int }

fn in_full(row: Row) -> Int { row.actual?.length else row.length }

// An item can be faded until it, or another between it and the next bulletin, has gone out.
fn may_lose(rows: [Row], index: Size) -> Int {
  if rows[index].role is :bulletin(_) { return 0 }
  for row in rows[index..] {
    if row.role is :bulletin(_) { break }
    if row.actual is not none { return 0 }
  }

  rows[index].overlap
}

// Returns how much each row loses for the sake of one bulletin. The overlaps of the optional and
// normal items go first, and then those of the essential ones, each from the bulletin upward.
fn fades_to_meet(rows: [Row], bulletin: Size, time: Int) -> List<Int> {
  var end = 0, items = List<Size>()
  for index, row in rows[..bulletin] {
    if row.role is :bulletin(start) { (end, items) = (start, []) } else { items.insert(0, index) }
    end += in_full(row)
  }

  var fades = List.filled(bulletin, 0), excess = max(end - time, 0)
  for index in items.sorted_by(i => rows[i].role is :item(:essential)) {
    fades[index] = min(excess, may_lose(rows, index))
    excess -= fades[index]
  }

  fades
}

// Times a day that signs on at midnight.
pub fn timed(rows: [Row]) -> List<Timed> {
  var day = List<Timed>(), clock = 0
  for index, row in rows {
    if row.role is :bulletin(time) {
      day.push(Timed { row, start: time, latest: time, on_air: in_full(row), margin: time - clock })
      clock = time + in_full(row)
      continue
    }

    var latest: Int? = none, on_air = in_full(row), needed = 0
    for offset, later in rows[index..] {
      if later.role is :bulletin(time) {
        latest = time - needed
        on_air -= fades_to_meet(rows, index + offset, time)[index]
        break
      }

      needed += in_full(later) - may_lose(rows, index + offset)
    }

    day.push(Timed { row, start: clock, latest, on_air, margin: 0 })
    clock += on_air
  }

  day
}

pub fn clock_text(time: Int) -> Text {
  parts = [time.abs() / 3600, time.abs() / 60 % 60, time.abs() % 60]
  "{if time < 0 { "-" } else { "" }}{parts.map(number => number.zero_pad(2)).join(":")}"
}

// This is only for less than an hour.
pub fn minutes_text(length: Int) -> Text { "{length / 60}:{(length % 60).zero_pad(2)}" }

// Small numbers make gaps and overruns of a second or so common.
pub type Small = Int where 0 <= it <= 9

// A bulletin's `after` sets how long after the last one it is.
pub type Sketch =
  | item(kept: Small, overlap: Small, importance: Importance)
  | with_actual(kept: Small, overlap: Small, actual: Small)
  | bulletin(after: Small, kept: Small, overlap: Small)

pub type Sketches = List<Sketch> where it.size <= 10

// Each row has a title of its own.
pub fn rows_of(sketches: [Sketch]) -> List<Row> {
  var rows = List<Row>(), time = -1
  for index, sketch in sketches {
    title = "Row{index}"
    rows.push(match sketch {
      :item(kept, overlap, importance) => Row {
        title,
        role: :item(importance),
        length: kept + overlap,
        overlap,
      }
      :with_actual(kept, overlap, length) => Row {
        title,
        role: :item(:normal),
        length: kept + overlap,
        overlap,
        actual: Actual { length },
      }
      :bulletin(after, kept, overlap) => {
        time += 1 + after * 4
        Row { title, role: :bulletin(time), length: kept + overlap, overlap }
      }
    })
  }

  rows
}
