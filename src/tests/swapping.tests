// The swap that's offered where no songs fit, and the key s.
import server/scenarios { read_file, wait, write_file }
import ../air_log
import ../helpers/desk { Desk, plan_keys }
import ../helpers/keys { down, escape, up }
import ../helpers/machine { log_file, open_day, press, write_day }
import ../helpers/samples { at, eight_songs, eight_songs_csv, forecast, item, rows_named }
import ../library { Song }
import ../main as program
import ../row { Row }

test "where no songs fit, a swap is offered, s makes it, and one u takes it back" {
  var desk = Desk(rows_named("Reef Moon Forecast", "6:06:37"), eight_songs, "6:00")
  cursor = each(0..4)
  before = desk.press(down.repeat(cursor))
  expect before.contains("GAP 0:07 at") and before.contains(plan_keys)
  expect before.contains("Press s to cut Moon and play Star (2:45) instead.")
  expect desk.press("s")
    .contains("06:04:00 06:04:12 Star 2:45 0:08/0:20 optional\n06:06:37 » On time")
  expect desk.titles() == "Reef Star Forecast" and desk.app.cursor == cursor
  log = air_log.to_csv(desk.app.order)
  expect log.contains("Star") and not log.contains("Moon")
  expect desk.press("u") == before and desk.press("u").contains("nothing to undo")
}

test "a swap goes up past a song that nothing can replace, and a row that isn't a song" {
  var rows = rows_named("Tide Talk Palm Forecast", "6:14")
  rows[1].length = 270
  var desk = Desk(rows, eight_songs, "6:00")
  expect desk.press("").contains("GAP 0:30 at")
  expect desk.press("s").contains("""
    06:00:00 06:00:00 Canoe 3:30 optional
    06:03:30 06:03:30 Talk 4:30 normal
    06:08:00 06:08:00 Palm 6:00 optional
    06:14:00 » On time
    """)
  expect desk.titles() == "Canoe Talk Palm Forecast"
}

test "the song nearest the bulletin is the one that's swapped" {
  var desk = Desk(rows_named("Tide Lagoon Forecast", "6:09"), eight_songs, "6:00")
  expect desk.press("").contains("GAP 1:00 at") and desk.press("s").contains("» On time")
  expect desk.titles() == "Tide Palm Forecast"
}

test "with no swap on offer, s changes nothing and says so, and there's nothing to undo" {
  (listed, time, advice) = each(
    ("Reef Moon Forecast Star Shell", "6:06:37", "No one, two or three songs fit"),
    ("Canoe Forecast", "6:06", "2:30 may fade 0:00 Moon"),
    ("Canoe Forecast", "6:03", "OVERRUN 0:30 at"),
    ("Moon Forecast", "6:02:30", "met to the second"),
    ("Moon", "6:00", "No bulletin follows"),
  )
  var desk = Desk(rows_named(listed, time), eight_songs, "6:00")
  (screen, order) = (desk.press(""), desk.app.order)
  expect screen.contains(advice) and not screen.contains("Press s")
  expect desk.press("s").ends_with("\nNothing changed: no swap is on offer.")
  expect desk.app.order == order and desk.press("u").contains("nothing to undo")
}

test "a song that n passed over isn't swapped in, even once the offers have come round again" {
  var desk = Desk(rows_named("Reef Moon Forecast", "6:06:37"), eight_songs, "6:00")
  expect desk.press("bNews\t6:12:02\t60\r{up}").contains("0:20 Star")
  expect desk.press("n").contains("first offer again")
  expect desk.press(up.repeat(5)).contains("cut Moon and play Shell (2:50)")
}

test "there's no swap while a song that was passed over can be offered" {
  var desk = Desk(rows_named("Canoe Forecast", "6:06"), eight_songs, "6:00")
  expect desk.press("nns").contains("Press f") and desk.titles() == "Canoe Forecast"
}

test "f, n and c do nothing at a swap, and s is only a letter while a form is open" {
  var desk = Desk(rows_named("Reef Moon Forecast", "6:06:37"), eight_songs, "6:00")
  before = desk.press("")
  expect desk.press(each("f", "n", "c", "as{escape}")) == before
}

fn long_swap(words: Size) -> Text {
  (cut, played) = ("{"Moon ".repeat(words)}set", "{"Star ".repeat(words)}rise")
  var desk = Desk([item(cut, 150), forecast(157)])
  desk.music.songs = [Song(cut, 150, 0), Song(played, 165, 20)]
  desk.press("")
}

test "a swap names two long titles in full, and the panel keeps its height" {
  screen = long_swap(each(0, 5, 16))
  expect screen.replace(" │\n│", "").contains("rise (2:45) instead. {plan_keys}")
  expect screen.lines().find_where(line => line.contains("GAP 0:07 at")) == 17
}

test "a swap whose titles are too long for the panel still names p and P" {
  screen = long_swap(200)
  expect screen.contains("Press s to cut Moon") and screen.contains(plan_keys)
}

test "s puts in the first song in turn, and the log has it in place of the old one" with scenarios {
  (yesterday, song, fade) = each(("Talk", "Star", "0:08/0:20"), ("Star", "Shell", "0:13/0:15"))
  scenarios.run(program.main, autostart: false, () => {
    write_file("radio/songs.csv", eight_songs_csv)
    write_day("2027-01-06", "6:00", [item(yesterday, 165)])
    songs: List<Row> = [item("Reef", 240, 0, :optional), item("Moon", 150, 0, :optional)]
    write_day("2027-01-07", "6:00", songs + [forecast(at("6:06:37"), 180)])
    window = open_day()
    press(window, "", "cut Moon and play {song}")
    press(window, "s", fade)
    wait(1s)
    log = read_file(log_file) else panic("there's no log")
    expect log.contains("06:04:00,{song},optional") and not log.contains("Moon")
    expect not log.contains("gap")
  })
}
