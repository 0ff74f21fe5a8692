// What is left alone because it has gone out, or is on air.
import server/scenarios { read_file, wait, write_file }
import ../helpers/desk { Desk, margin_words }
import ../helpers/keys { clear, down, up }
import ../helpers/machine { day_file, log_file, open_day, press, screen, write_day }
import ../helpers/samples { eight_songs, forecast, forecasts, item, morning, rows_named }
import ../library { Song }
import ../main as program
import ../models/timing_model { Sketches, Small, clock_text, rows_of, timed }
import ../music { Music }
import ../row { Actual }

test "an item isn't cut once a row below it has gone out" {
  keys = each(
    // The bulletin's duration is entered.
    "{down.repeat(4)}\r2:00\r{up.repeat(4)}",
    // The second item's duration is entered, and the one that was assumed for the first is cleared.
    "{down}{down}\r1:00\r{up}{up}\r{clear}\r",
  )
  var desk = Desk([item("Reef", 200), item("Talk", 60), forecast(230)])
  screen = desk.press(keys)
  expect screen.contains("OVERRUN 0:30 at") and not screen.contains("Press c")
  _ = desk.press("c")
  expect desk.titles() == "Reef Talk Forecast"
}

test "it says why nothing is cut above a row that has gone out, until that duration is cleared" {
  var desk = Desk([item("Talk", 60), forecast(30), forecast(600)])
  expect desk.press("{down.repeat(5)}\r2:00\r{up.repeat(5)}").contains("too late to cut")
  _ = desk.press("{down.repeat(5)}\r{clear}\r{up}{up}\r{clear}\r")
  expect desk.press(up.repeat(3)).contains("Press c to cut 1 item")
}

const morning_songs: List<Song> = [Song("Reef", 200, 0), Song("Lagoon", 180, 0)]

test "a gap has no offer once a row below its bulletin has gone out, until that's taken back" {
  var desk = Desk(morning(), morning_songs, "6:00")
  screen = desk.press("{down.repeat(4)}\r9:00\r{up.repeat(5)}")
  expect screen.contains("GAP 3:20 at") and not screen.contains("Reef")
  expect screen.contains("too late to fill")

  // A blank clears the duration that was assumed for the forecast too.
  _ = desk.press(each("u", "{down.repeat(4)}\r{clear}\r"))
  again = desk.press(up.repeat(4))
  expect desk.app.cursor == 0 and again.contains("GAP 3:20 at") and again.contains("0:00 Reef")
}

test "a gap isn't past when only the items above it have gone out" {
  var desk = Desk(morning(), morning_songs, "6:00")
  expect desk.press("{down}\r11:40\r").contains("0:00 Reef")
  expect desk.press("f").contains("06:11:40 06:11:40 Reef 3:20 optional\n06:15:00 » On time")
}

test "a gap isn't past when only the bulletin above has gone out, but the song on air isn't swapped" {
  var desk = Desk(forecasts(["6:00"]) + rows_named("Moon Forecast", "6:05:37"), eight_songs, "6:00")
  offered = "Press s to cut Moon and play Star"
  before = desk.press(down.repeat(3))
  expect before.contains("GAP 0:07 at") and before.contains(offered)

  after = desk.press("{up}\r3:00\r")
  expect desk.app.cursor == 3 and after.contains("GAP 0:07 at")
  expect not after.contains("Press s") and not after.contains("too late")
  expect desk.press("u").contains(offered)
}

test "what really went out in a past gap can be added by hand" {
  var desk = Desk(morning(), morning_songs, "6:00")
  screen = desk.press("{down.repeat(3)}\r3:00\r{up}{up}aLagoon\r")
  expect screen.contains("06:11:40 06:12:00 Lagoon 3:00 normal\n06:14:40 » GAP 0:20")
}

test "a gap that's past gets no swap" {
  var desk = Desk(rows_named("Reef Moon Forecast", "6:06:37"), eight_songs, "6:00")
  screen = desk.press("{down.repeat(4)}\r3:00\r{up.repeat(4)}s")
  expect screen.contains("too late to fill") and desk.titles() == "Reef Moon Forecast"
}

test "in any day, a past gap is shown as too late and left alone, and every other gets an offer" (
  sketches: Sketches,
  timed_index: Small,
  is_assumed: Bool,
) {
  set_time_limit(120s)
  var rows = rows_of(sketches)
  if timed_index < rows.size { rows[timed_index].actual = Actual { length: 1, is_assumed } }
  for index, entry in timed(rows) {
    if entry.margin <= 0 { continue }
    var desk = Desk(rows)
    desk.music = Music { songs: [Song("Drums", 60, 59)] }  // This fits any gap in such a day.
    desk.app.select(desk.app.lines().find(:junction(index)) else panic("each gap has a line"))
    screen = desk.press("")
    is_past = rows[index..].any(row => row.actual is not none)
    expect screen.contains("╭ {margin_words(entry.margin)} at {clock_text(entry.start)}")
    expect screen.contains("too late to fill") == is_past
    expect screen.contains("Drums") != is_past and screen.contains("p plan") != is_past
    if is_past {
      expect desk.press("nf") == screen and desk.app.order.rows == rows
    }
  }
}

test "a past gap has no offer after a restart, and stays in the table and the log" with scenarios {
  scenarios.run(program.main, autostart: false, () => {
    write_file("radio/songs.csv", "title,length,fade\nReef,3:20,0\nLagoon,3:00,0\n")
    write_day("2027-01-07", "6:00", morning())
    first = open_day()
    press(first, "{down.repeat(3)}\r", "Actual duration of Forecast")
    first.type_text("3:00\rq")
    expect first.wait_for_exit(2s) == 0
    saved = read_file(day_file)

    window = open_day()
    press(window, "", "GAP 3:20 at 06:15:00")
    opened = screen(window)
    expect not opened.contains("Reef") and not opened.contains("Lagoon")
    expect opened.contains("too late to fill") and opened.contains("2 gaps")

    window.type_text("nf")
    wait(1s)
    expect screen(window) == opened and read_file(day_file) == saved
    expect read_file(log_file) is some(log) and log.contains("06:11:40,,gap,00:03:20")

    press(window, down.repeat(4), "GAP 3:00 at 06:30:00")
    expect screen(window).contains("Lagoon")
  })
}

test "the song that's on air isn't swapped, though a later one is" {
  var desk = Desk(rows_named("Talk Moon Palm Forecast", "6:10:30"), eight_songs, "6:00")
  screen = desk.press("{down}\r1:53\r")
  expect screen.contains("GAP 0:07 at") and not screen.contains("Press s")
  expect desk.press("s").ends_with("\nNothing changed: no swap is on offer.")
  expect desk.titles() == "Talk Moon Palm Forecast"

  var later = Desk(rows_named("Talk Palm Moon Forecast", "6:10:30"), eight_songs, "6:00")
  expect later.press("{down}\r1:53\r").contains("Press s to cut Moon and play Star")
}

test "the song that's on air isn't cut, though a later one is" {
  var desk = Desk(rows_named("Talk Moon Tide Forecast", "6:07:30"), eight_songs, "6:00")
  screen = desk.press("{down}\r3:00\r")
  expect screen.contains("OVERRUN 1:00 at") and screen.contains("│ Tide (saves 3:00) │")
  expect desk.press("c").contains("» GAP 2:00") and desk.titles() == "Talk Moon Forecast"

  var alone = Desk(rows_named("Talk Moon Forecast", "6:04:30"), eight_songs, "6:00")
  expect alone.press("{down}\r3:00\rc").contains("Nothing here may be cut")
  expect alone.titles() == "Talk Moon Forecast"
}

test "moving the item on air down puts the next on air, and lets the first be cut" {
  var desk = Desk(rows_named("Talk Moon Tide Forecast", "6:07:30"), eight_songs, "6:00")
  expect desk.press("{down}\r3:00\r").contains("│ Tide (saves 3:00) │")
  expect desk.press("]").contains("│ Moon (saves 2:30) │")
  expect desk.press("c").contains("» GAP 1:30") and desk.titles() == "Talk Tide Forecast"
}

test "the item on air can still be faded, changed by hand and followed by songs" {
  var desk = Desk(rows_named("Talk Star Forecast", "6:04:45"), eight_songs, "6:00")
  expect desk.press("{down}\r2:05\r").contains("Star 2:45 0:05/0:20 optional\n06:04:45 » On time")
  (keys, expected): (Text, Text) = each(
    ("e!\r", "Talk Star! Forecast"),
    ("]", "Talk Forecast Star"),
    ("d", "Talk Forecast"),
    ("e\t{clear}10\t{clear}\rf", "Talk Star Moon Forecast"),
  )
  _ = desk.press(keys)
  expect desk.titles() == expected
}
