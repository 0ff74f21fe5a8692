// The day's log, as CSV for a spreadsheet: what went out and when, and each gap and overrun.
import csv
import ./order { Order }
import ./row { Row }
import ./seconds { time_text }

// Without this, Excel misreads letters such as ā.
const byte_order_mark = "\u{feff}"

// Lengths are written as 00:03:25, because a spreadsheet takes 3:25 for hours and minutes.
pub fn to_csv(order: Order) -> Text {
  var writer = csv.Writer.for_people(',')
  writer.write_row(["start", "title", "kind", "length", "on air", "timing"])
  for index, slot in order.slots() {
    if slot.margin() != 0 {
      kind = if slot.margin() > 0 { "gap" } else { "overrun" }
      start = min(slot.ready, slot.start)
      writer.write_row([time_text(start), "", kind, time_text(slot.margin().abs()), "", ""])
    }

    row = order.rows[index]
    writer.write_row([
      time_text(slot.start),
      row.title,
      if row.role is :item(importance) { importance.name } else { "bulletin" },
      time_text(row.length),
      time_text(slot.air_time),
      timing_source(row),
    ])
  }

  byte_order_mark + writer.take_text()
}

fn timing_source(row: Row) -> Str {
  actual = row.actual else return "planned"
  if actual.is_assumed { "assumed" } else { "actual" }
}
