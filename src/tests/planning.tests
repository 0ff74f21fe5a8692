// The keys p and P.
import ../air_log
import ../helpers/desk { Desk }
import ../helpers/keys { clear, down }
import ../helpers/samples {
  with_actual, at, forecast, forecasts, item, seven_songs, seven_songs_csv, three_songs,
}
import ../library { Song }
import ../music { Music }
import ../repeats { Limit }
import ../row { Row }

test "p plans a run that meets the bulletin, as optional items" {
  var desk = Desk(forecasts(["6:20:30"]), seven_songs, "6:00")
  screen = desk.press("p")
  expect desk.titles() == "Reef Lagoon Palm Tide Moon Forecast"
  expect screen.contains("Moon 2:30 optional\n06:20:30 » On time")
  expect screen.ends_with("\n5 songs added, 0 gaps still open.")
}

test "p drops a song from the run so that another can close it, and fades only that one" {
  var desk = Desk(forecasts(["6:20:35"]), seven_songs, "6:00")
  screen = desk.press("p")
  expect desk.titles() == "Reef Lagoon Palm Tide Star Forecast"
  expect screen.contains("06:18:00 06:18:10 Star 2:45 0:10/0:20 optional\n06:20:35 » On time")
}

test "p keeps an artist's songs apart" {
  var desk = Desk(forecasts(["6:21:30"]), seven_songs, "6:00")
  artists = ["artist", "Mele", "MELE", "Sina", "", "", "", ""]
  lines = List.filled_by(artists.size, i => "{seven_songs_csv.lines()[i]},{artists[i]}")
  desk.music.artists = library.parse(lines.join("\n")).artists
  _ = desk.press("p")
  expect desk.titles() == "Reef Palm Tide Canoe Lagoon Forecast"
}

test "p adds the whole run if nothing closes it, and a press that adds nothing isn't undone" {
  var desk = Desk(forecasts(["6:40"]), seven_songs, "6:00")
  before = desk.press("")
  screen = desk.press("p")
  expect desk.titles() == "Reef Lagoon Palm Tide Canoe Star Moon Forecast"
  expect screen.contains("» GAP 13:15") and screen.ends_with("\n7 songs added, 1 gap still open.")
  expect desk.press("p")
    .ends_with("\nNo songs added, 1 gap still open: the limit on repeats rules out every song.")
  expect desk.press("u") == before and desk.press("u").contains("nothing to undo")
}

test "p leaves out a song that's typed in below the bulletin" {
  var desk = Desk(forecasts(["6:17:30"]) + [item("reef", 240)], seven_songs, "6:00")
  _ = desk.press("p")
  expect desk.titles() == "Lagoon Palm Tide Canoe Forecast reef"
}

test "p leaves out a song that was passed over for another gap" {
  var desk = Desk(forecasts(["6:04", "6:21"]), seven_songs, "6:00")
  expect desk.press("").contains("0:00 Reef")
  _ = desk.press("n{down}{down}p")
  expect desk.titles() == "Forecast Lagoon Palm Tide Forecast"
}

test "p leaves the cursor where f does" {
  (rows, keys) = ([item("Talk", 60)] + forecasts(["6:05"]), down.repeat(each(0..3)))
  var planned = Desk(rows, seven_songs, "6:00"), filled = Desk(rows, seven_songs, "6:00")
  _ = (planned.press("{keys}p"), filled.press("{keys}f"))
  expect planned.titles() == "Talk Reef Forecast" and planned.app.order == filled.app.order
  expect planned.app.cursor == filled.app.cursor
}

test "if p adds nothing, it says why, and there's nothing to undo" {
  (rows, reason): (List<Row>, Text) = each(
    ([], ": no bulletin follows"),
    (forecasts(["6:00", "6:30"]), ": this bulletin is on time"),
    (forecasts(["5:59", "6:30"]), ": this is an overrun, not a gap"),
    ([with_actual(forecast(at("6:15")), 180)], ": this gap is past"),
    (forecasts(["6:02:24"]), ", 1 gap still open: no song that may be used is short enough"),
  )
  var desk = Desk(rows, seven_songs, "6:00")
  expect desk.press("p").ends_with("\nNo songs added{reason}.") and desk.app.order.rows == rows
  expect desk.press("u").contains("nothing to undo")
}

test "p says so if the library is empty, or its songs were passed over" {
  var desk = Desk(forecasts(["6:04"]), [], "6:00")
  expect desk.press("p").ends_with("there are none in songs.csv.")
  desk.music.songs = [Song("Reef", 240, 0)]
  expect desk.press("np").ends_with("n and the limit on repeats leave no song.")
}

test "P plans each gap in order, counting the songs before it, and one u takes it all back" {
  var desk = Desk(forecasts(["6:15", "6:29:45", "6:45"]), seven_songs, "6:00")
  desk.music.limit = each(Limit {}, Limit { rest_minutes: 0, plays_per_day: 1 })
  before = desk.press("")
  screen = desk.press("P")
  expect desk.titles() == "Reef Lagoon Palm Forecast Tide Canoe Star Moon Forecast Forecast"
  expect screen.contains("06:15:00 » On time") and screen.contains("06:29:45 » On time")
  expect screen.contains("» GAP 12:15") and screen.ends_with("\n7 songs added, 1 gap still open.")
  expect desk.press("u") == before
}

test "P leaves alone the gaps above the one that the panel shows" {
  var desk = Desk(forecasts(["6:04", "6:12", "6:19"]), seven_songs, "6:00")
  expect desk.press("{down}{down}P").ends_with("\n2 songs added, 0 gaps still open.")
  expect desk.titles() == "Forecast Lagoon Forecast Reef Forecast"
}

test "P goes on past a past gap and an overrun, which stay in the table and the log" {
  rows = forecasts(["6:15", "6:33", "6:40"])
  var desk =
    Desk([with_actual(rows[0], 180), rows[1], item("Talk", 300), rows[2]], seven_songs, "6:00")
  expect desk.press("p").ends_with("\nNo songs added: this gap is past.")
  screen = desk.press("P")
  expect desk.titles() == "Forecast Reef Lagoon Palm Forecast Talk Forecast"
  expect screen.contains("» GAP 15:00") and screen.contains("» OVERRUN 1:00")
  expect screen.ends_with("\n3 songs added, 0 gaps still open.")
  log = air_log.to_csv(desk.app.order)
  expect log.contains("06:00:00,,gap,00:15:00") and log.contains("06:40:00,,overrun,00:01:00")
}

test "if P finds no gap to try, it says so, and there's nothing to undo" {
  var desk = Desk(forecasts(["6:00", "6:02"]), seven_songs, "6:00")
  expect desk.press("P").ends_with("each bulletin is on time, overrun or past.")
  expect desk.press("u").contains("nothing to undo")
}

test "p and P are only letters while a form is open" {
  var desk = Desk(forecasts(["6:30"]), seven_songs, "6:00")
  _ = desk.press("aPop\t60\r")
  expect desk.titles() == "Pop Forecast"
}

test "at any gap that isn't past, the screen names p and P, even beside a hint or a form" {
  (songs, time, advice): (List<Song>, Size, Text) = each(
    (three_songs, 200, "Press f to fill it, with no fade, or n for other songs:"),
    (three_songs, 540, "3:25 may fade 0:20 Lagoon"),
    ([Song("Tape", 40_000, 39_000)], 2000, "fading 10:33:20, or n for other songs:"),
    (three_songs, 3000, "Add an item or change a length."),
    ([], 200, "There are no songs to offer."),
  )
  var desk = Desk([Row { ..forecast(time), title: "Forecast ".repeat(10) }])
  desk.music = Music { songs, limit: Limit { rest_minutes: 10_080, plays_per_day: 1000 } }
  screen = desk.press(each("", "u", "a"))
  expect screen.contains(advice)
  expect screen.contains(
    if screen.contains("Press f") {
      "p plan gap P day"
    } else {
      "Press p to plan it with any number of songs, or P to plan later gaps too."
    }
  )
}

test "a song may be planned again once a later sign-on has moved its play a full rest away" {
  var desk = Desk([forecast(200), forecast(520)])
  desk.music.songs = [Song("Reef", 200, 0)]
  expect desk.press("fP").contains("the limit on repeats rules out every song")
  screen = desk.press("e{clear}7:00\rP")
  expect screen.contains("07:00:00 00:00:00 Reef") and screen.contains("00:05:20 00:05:20 Reef")
}
