// Entering and blanking actual durations.
import server/scenarios
import ../helpers/desk { Desk }
import ../helpers/keys { clear, down, up }
import ../helpers/machine { open_day, press, quit_and_read_rows, write_day }
import ../helpers/samples { with_actual, at, eight_songs, forecast, item, rows_named }
import ../main as program
import ../row { Row }

test "actual durations are entered row after row, and a blank clears one" {
  var desk = Desk([item("One", 60), item("Two", 60), forecast(600)])
  expect desk.press("{down}\r1:07\r").contains("00:01:07 00:09:00 Two")
  expect desk.press("\r50\r").contains("» GAP 8:03")
  expect desk.press("{up}\r{clear}\r").contains("» GAP 7:53")
}

test "a row that was skipped is marked as assumed" {
  var desk = Desk([item("One", 60), item("Two", 60)])
  expect desk.press("{down}{down}\r50\r").contains("One 1:00 normal ~1:00")
}

test "an overlap above a row that has gone out can't hide an overrun, however it got there" {
  (song, talk) = (item("Song", 100, 10), with_actual(item("Talk", 100), 105))
  (rows, keys): (List<Row>, Text) = each(
    ([talk], "aSong\t100\t10\r"),
    ([talk, song], "{down}{down}["),
    ([with_actual(song, 100), talk], "{down}\r{clear}\r"),
    ([song, forecast(100, 0), talk], "{down.repeat(3)}D"),
  )
  var desk = Desk(rows + [forecast(200)])
  expect desk.press(keys).contains("00:03:25 » OVERRUN 0:05")
}

test "blanking a mistaken duration clears those that it made assumed, and one u brings them back" {
  var desk = Desk(rows_named("Reef Tide Talk Forecast", "6:06"), eight_songs, "6:00")
  untimed = desk.app.order
  _ = desk.press("{down.repeat(3)}\r2:00\r")
  mistaken = desk.app.order
  screen = desk.press("{up}\r{clear}\r")
  expect desk.app.order == untimed
  expect screen.contains("Press c to cut 1 item: │\n│ Tide (saves 3:00) │")
  expect desk.press("u").contains("Reef 4:00 optional ~4:00") and desk.app.order == mistaken
}

test "after a restart, blanking a duration clears the assumed ones up to an entered one"
    with scenarios {
  blank = "\r{clear}\r"
  (keys, expected): (Text, Text) = each(
    ("{down.repeat(6)}{blank}", "~Forecast ~Reef Tide"),
    ("{down.repeat(6)}{blank}{up}{up}{blank}", ""),
    ("{down.repeat(4)}{blank}", "~Forecast ~Reef ~Moon Talk"),
  )
  scenarios.run(program.main, autostart: false, () => {
    items = [item("Reef", 240), item("Tide", 180), item("Moon", 150), item("Talk", 120)]
    write_day("2027-01-07", "6:00", [forecast(at("6:00"))] + items + [forecast(at("6:30"))])
    first = open_day()
    press(first, "{down.repeat(4)}\r3:00\r{down}\r2:00\r", "~2:30")
    _ = quit_and_read_rows(first)

    second = open_day()
    press(second, keys, "Sign-on")
    timed = quit_and_read_rows(second).filter_map(row => {
      "{if (try row.actual).is_assumed { "~" } else { "" }}{row.title}"
    })

    expect timed.join(" ") == expected
  })
}
