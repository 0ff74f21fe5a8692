import ./helpers/samples { forecast, item, order_of }
import ./models/timing_model { Sketches, clock_text, rows_of, timed }

test "the log has each row, how it was timed, and each gap and overrun" {
  var order = order_of([
    item("Births, deaths", 60, 0, :essential),
    item("=Reef", 200, 10, :optional),
    forecast(300),
    item("Talk", 100, 5),
    forecast(514),
  ])
  order.set_actual(1, 193)
  expect to_csv(order).trim_prefix(byte_order_mark).lines() == [
    "start,title,kind,length,on air,timing",
    `00:00:00,"Births, deaths",essential,00:01:00,00:01:00,assumed`,
    `"00:01:00","'=Reef","optional","00:03:20","00:03:13","actual"`,
    "00:04:13,,gap,00:00:47,,",
    "00:05:00,Forecast,bulletin,00:02:00,00:02:00,planned",
    "00:07:00,Talk,normal,00:01:40,00:01:35,planned",
    "00:08:34,,overrun,00:00:01,,",
    "00:08:34,Forecast,bulletin,00:02:00,00:02:00,planned",
  ]
}

test "every time, gap and overrun in the log is the plain model's" (sketches: Sketches) {
  rows = rows_of(sketches)
  var expected = List<Text>()
  for entry in timed(rows) {
    (start, margin) = (clock_text(entry.start), clock_text(entry.margin.abs()))
    if entry.margin > 0 {
      expected.push("{clock_text(entry.start - entry.margin)},,gap,{margin},,")
    }

    if entry.margin < 0 { expected.push("{start},,overrun,{margin},,") }
    kind = if entry.row.role is :item(importance) { importance.name } else { "bulletin" }
    lengths = "{clock_text(entry.row.length)},{clock_text(entry.on_air)}"
    source = if entry.row.actual is none { "planned" } else { "actual" }
    expected.push("{start},{entry.row.title},{kind},{lengths},{source}")
  }

  expect to_csv(order_of(rows)).lines()[1..].join("\n") == expected.join("\n")
}
