// Whose overlaps are used to meet a bulletin.
import ../air_log
import ../helpers/desk { Desk }
import ../helpers/keys { down, right }
import ../helpers/samples { eight_songs, forecasts, item, rows_named }

test "an essential notice loses only what a song's whole fade can't make up" {
  (time, lines) = each(
    ("6:03:50", "06:02:25 06:02:30 Notice 1:30 0:05/0:10 essential\n06:03:50 » On time"),
    ("6:03:44", "06:02:25 06:02:24 Notice 1:30 0:10/0:10 essential\n06:03:45 » OVERRUN 0:01"),
  )
  var desk = Desk(rows_named("Star Notice Forecast", time), eight_songs, "6:00")
  expect desk.press("").contains("Star 2:45 0:20/0:20 optional\n{lines}")
}

test "making an item essential hands its fade to the song above" {
  rows = rows_named("Star", "6:00") + [item("Chat", 60, 10)] + forecasts(["6:03:37"])
  var desk = Desk(rows, eight_songs, "6:00")
  expect desk.press("").contains("""
    06:00:00 06:00:22 Star 2:45 0:20 optional
    06:02:45 06:02:47 Chat 1:00 0:08/0:10 normal
    06:03:37 » On time
    """)
  expect desk.press("{down}{down}e\t\t\t{right}\r").contains("""
    06:00:00 06:00:22 Star 2:45 0:08/0:20 optional
    06:02:37 06:02:47 Chat 1:00 0:10 essential
    06:03:37 » On time
    """)
}

test "after a swap, an overlap nearer the bulletin is used before the new song's fade" {
  var desk = Desk(rows_named("Moon Forecast", "6:03:37"), eight_songs, "6:00")
  expect desk.press("{down}aChat\t60\t5\rs")
    .contains("Star 2:45 0:03/0:20 optional\n06:02:42 06:02:42 Chat 1:00 0:05/0:05 normal")
}

test "after a swap, the new song fades and an essential notice stays whole" {
  var desk = Desk(rows_named("Moon Notice Forecast", "6:04:07"), eight_songs, "6:00")
  expect desk.press("").contains("GAP 0:07 at")
  expect desk.press("s").contains("""
    06:00:00 06:00:22 Star 2:45 0:08/0:20 optional
    06:02:37 06:02:47 Notice 1:30 0:10 essential
    06:04:07 » On time
    """)
  log = air_log.to_csv(desk.app.order)
  expect log.contains("06:00:00,Star,optional,00:02:45,00:02:37")
  expect log.contains("06:02:37,Notice,essential,00:01:30,00:01:30")
}
