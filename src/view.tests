import ./air_log
import ./helpers/desk { Desk }
import ./helpers/drawn_station { DrawnStation, music_of }
import ./helpers/keys { clear, down, escape, up }
import ./helpers/samples {
  aired, at, eight_songs, forecast, forecasts, item, rows_named, seven_songs, seven_songs_csv,
  three_songs, titles,
}
import ./library { Song }
import ./models/timing_model { Sketches, rows_of, timed }
import ./repeats { Limit }
import ./row { Row }

table Action  | keys: Str {
  cursor_up   | up
  cursor_down | down
  add         | "aChat\t1:37\t4\r"
  retype      | "e\t{clear}0:30\r{escape}"
  run_short   | "\r{clear}0:05\r"
  run_long    | "\r{clear}7:00\r"
  move_up     | "["
  move_down   | "]"
  cut         | "c"
  fill        | "f"
  decline     | "n"
  swap        | "s"
  plan_gap    | "p"
  plan_day    | "P"
  undo        | "u"
}

type Actions = List<Action> where it.size <= 25

// Counts the pairs of a song's plays that start less than three hours apart.
fn close_plays(order: Order) -> Int {
  slots = order.slots()
  var pairs = 0
  for j, row in order.rows {
    if not three_songs.any(song => song.title == row.title) { continue }
    for i in 0..j {
      is_close = (slots[i].start - slots[j].start).abs() < 10_800
      if order.rows[i].title == row.title and is_close { pairs += 1 }
    }
  }

  pairs
}

test "a song may be planned again once a later sign-on has moved its play a full rest away" {
  var desk = Desk([forecast(200), forecast(520)])
  desk.music.songs = [Song("Reef", 200, 0)]
  expect desk.press("fP").contains("the limit on repeats rules out every song")
  screen = desk.press("e{clear}7:00\rP")
  expect screen.contains("07:00:00 00:00:00 Reef") and screen.contains("00:05:20 00:05:20 Reef")
}

test "through any session, bulletins and essentials stay, and an offer meets its bulletin" (
  actions: Actions,
) {
  set_time_limit(120s)
  var desk =
    Desk([item("Funeral", 90, 0, :essential), item("Talk", 160, 9), forecast(600), forecast(920)])
  var screen = desk.press(""), was_spread_out = false
  for action in actions {
    close_before = close_plays(desk.app.order)
    is_filling = action is :fill and screen.contains("Press f")
    screen = desk.press(action.keys)
    if is_filling { expect screen.contains("met to the second") }

    rows = desk.app.order.rows
    expect rows.filter_map(row => row.fixed_time()) == [600, 920]
    expect titles(rows).contains("Funeral")

    // The whole day is shorter than a song's rest, until `run_long` makes the sign-on 7:00.
    if desk.app.order.sign_on == at("7:00") { was_spread_out = true }
    if not was_spread_out {
      expect three_songs.all(song => rows.count(row => row.title == song.title) <= 1)
    } else if action is :fill | :plan_gap | :plan_day {
      expect close_plays(desk.app.order) == close_before
    }
  }
}

test "a hint is about the last key, however quickly they come" (actions: Actions) {
  set_time_limit(120s)
  rows = [forecast(200), item("Talk", 160, 9), forecast(680)]
  var quick = Desk(rows), slow = Desk(rows)
  for action in actions {
    slow.session.advance(hint_time)
    _ = slow.press("")
    expect quick.press(action.keys) == slow.press(action.keys)
  }
}

type Reply = next_line | fill | decline | cut | undo
type Replies = List<Reply> where it.size <= 16

// The titles that the panel names, in their order.
fn named_in(screen: Str) -> List<Text> {
  panel = screen.cut_text("Press").1 else return []
  panel.words().filter(word => word.lower_ascii().starts_with("row")).map(word => "{word}")
}

test "f and c do just what the panel says, and songs keep to the limit once they're in" (
  sketches: Sketches,
  drawn: DrawnStation,
  replies: Replies,
) {
  set_time_limit(120s)
  var desk = Desk(rows_of(sketches + [:bulletin(5, 1, 0)]))
  station = drawn.station(:loose)
  desk.music = music_of(station)
  var screen = desk.press("")
  for reply in replies + [:fill, :cut, :fill] {
    (before, named) = (timed(desk.app.order.rows), named_in(screen))
    (is_offer, is_cut) = (screen.contains("Press f"), screen.contains("Press c"))
    bulletin = desk.app.next_bulletin() else 0
    screen = desk.press(match reply {
      :next_line => down
      :fill => "f"
      :decline => "n"
      :cut => "c"
      :undo => "u"
    })

    after = timed(desk.app.order.rows)
    if reply is :fill and is_offer {
      end = bulletin + named.size
      expect after[bulletin..end].map(entry => entry.row.title) == named and after[end].margin == 0
      expect (after[..bulletin] + after[end..]).map(entry => entry.start)
        == before.map(entry => entry.start)
      for song in after[bulletin..end] { station.expect_within_limit(after, song) }
    } else if reply is :cut and is_cut {
      expect (after.map(entry => entry.row.title) + named).sorted()
        == before.map(entry => entry.row.title).sorted()
    } else if reply is not :undo {
      expect after == before
    }
  }
}

type Choices = List<u8> where it.size <= 30

// The other sessions finish each form, and never click.
test "no run of keys and clicks panics, or leaves the cursor outside the table" (
  sketches: Sketches,
  choices: Choices,
) {
  set_time_limit(120s)
  var desk = Desk(rows_of(sketches))
  _ = desk.press("")
  for choice in choices {
    events = desk.session.active_events()
    desk.session.send_event(events[Int(choice) % events.size])
    _ = desk.press(if choice % 3 == 0 { "1" } else { "" })
    expect desk.app.cursor < desk.app.lines().size
  }
}

test "p plans a run that meets the bulletin, as optional items" {
  var desk = Desk(forecasts(["6:20:30"]), seven_songs, "6:00")
  screen = desk.press("p")
  expect desk.titles() == "Reef Lagoon Palm Tide Moon Forecast"
  expect screen.contains("Moon 2:30 optional\n06:20:30 » On time")
  expect screen.ends_with("\n5 songs added, 0 gaps still open.")
}

test "p drops a song from the run so that another can close it, and fades only that one" {
  var desk = Desk(forecasts(["6:20:35"]), seven_songs, "6:00")
  screen = desk.press("p")
  expect desk.titles() == "Reef Lagoon Palm Tide Star Forecast"
  expect screen.contains("06:18:00 06:18:10 Star 2:45 0:10/0:20 optional\n06:20:35 » On time")
}

test "p keeps an artist's songs apart" {
  var desk = Desk(forecasts(["6:21:30"]), seven_songs, "6:00")
  artists = ["artist", "Mele", "MELE", "Sina", "", "", "", ""]
  lines = List.filled_by(artists.size, i => "{seven_songs_csv.lines()[i]},{artists[i]}")
  desk.music.artists = library.parse(lines.join("\n")).artists
  _ = desk.press("p")
  expect desk.titles() == "Reef Palm Tide Canoe Lagoon Forecast"
}

test "p adds the whole run if nothing closes it, and a press that adds nothing isn't undone" {
  var desk = Desk(forecasts(["6:40"]), seven_songs, "6:00")
  before = desk.press("")
  screen = desk.press("p")
  expect desk.titles() == "Reef Lagoon Palm Tide Canoe Star Moon Forecast"
  expect screen.contains("» GAP 13:15") and screen.ends_with("\n7 songs added, 1 gap still open.")
  expect desk.press("p")
    .ends_with("\nNo songs added, 1 gap still open: the limit on repeats rules out every song.")
  expect desk.press("u") == before and desk.press("u").contains("nothing to undo")
}

test "p leaves out a song that's typed in below the bulletin" {
  var desk = Desk(forecasts(["6:17:30"]) + [item("reef", 240)], seven_songs, "6:00")
  _ = desk.press("p")
  expect desk.titles() == "Lagoon Palm Tide Canoe Forecast reef"
}

test "p leaves out a song that was passed over for another gap" {
  var desk = Desk(forecasts(["6:04", "6:21"]), seven_songs, "6:00")
  expect desk.press("").contains("0:00 Reef")
  _ = desk.press("n{down}{down}p")
  expect desk.titles() == "Forecast Lagoon Palm Tide Forecast"
}

test "p leaves the cursor where f does" {
  (rows, keys) = ([item("Talk", 60)] + forecasts(["6:05"]), down.repeat(each(0..3)))
  var planned = Desk(rows, seven_songs, "6:00"), filled = Desk(rows, seven_songs, "6:00")
  _ = (planned.press("{keys}p"), filled.press("{keys}f"))
  expect planned.titles() == "Talk Reef Forecast" and planned.app.order == filled.app.order
  expect planned.app.cursor == filled.app.cursor
}

test "if p adds nothing, it says why, and there's nothing to undo" {
  (rows, reason): (List<Row>, Text) = each(
    ([], ": no bulletin follows"),
    (forecasts(["6:00", "6:30"]), ": this bulletin is on time"),
    (forecasts(["5:59", "6:30"]), ": this is an overrun, not a gap"),
    ([aired(forecast(at("6:15")), 180)], ": this gap is past"),
    (forecasts(["6:02:24"]), ", 1 gap still open: no song that may be used is short enough"),
  )
  var desk = Desk(rows, seven_songs, "6:00")
  expect desk.press("p").ends_with("\nNo songs added{reason}.") and desk.app.order.rows == rows
  expect desk.press("u").contains("nothing to undo")
}

test "p says so if the library is empty, or its songs were passed over" {
  var desk = Desk(forecasts(["6:04"]), [], "6:00")
  expect desk.press("p").ends_with("there are none in songs.csv.")
  desk.music.songs = [Song("Reef", 240, 0)]
  expect desk.press("np").ends_with("n and the limit on repeats leave no song.")
}

test "P plans each gap in order, counting the songs before it, and one u takes it all back" {
  var desk = Desk(forecasts(["6:15", "6:29:45", "6:45"]), seven_songs, "6:00")
  desk.music.limit = each(Limit {}, Limit { rest_minutes: 0, plays_per_day: 1 })
  before = desk.press("")
  screen = desk.press("P")
  expect desk.titles() == "Reef Lagoon Palm Forecast Tide Canoe Star Moon Forecast Forecast"
  expect screen.contains("06:15:00 » On time") and screen.contains("06:29:45 » On time")
  expect screen.contains("» GAP 12:15") and screen.ends_with("\n7 songs added, 1 gap still open.")
  expect desk.press("u") == before
}

test "P leaves alone the gaps above the one that the panel shows" {
  var desk = Desk(forecasts(["6:04", "6:12", "6:19"]), seven_songs, "6:00")
  expect desk.press("{down}{down}P").ends_with("\n2 songs added, 0 gaps still open.")
  expect desk.titles() == "Forecast Lagoon Forecast Reef Forecast"
}

test "P goes on past a past gap and an overrun, which stay in the table and the log" {
  rows = forecasts(["6:15", "6:33", "6:40"])
  var desk = Desk([aired(rows[0], 180), rows[1], item("Talk", 300), rows[2]], seven_songs, "6:00")
  expect desk.press("p").ends_with("\nNo songs added: this gap is past.")
  screen = desk.press("P")
  expect desk.titles() == "Forecast Reef Lagoon Palm Forecast Talk Forecast"
  expect screen.contains("» GAP 15:00") and screen.contains("» OVERRUN 1:00")
  expect screen.ends_with("\n3 songs added, 0 gaps still open.")
  log = air_log.to_csv(desk.app.order)
  expect log.contains("06:00:00,,gap,00:15:00") and log.contains("06:40:00,,overrun,00:01:00")
}

test "if P finds no gap to try, it says so, and there's nothing to undo" {
  var desk = Desk(forecasts(["6:00", "6:02"]), seven_songs, "6:00")
  expect desk.press("P").ends_with("each bulletin is on time, overrun or past.")
  expect desk.press("u").contains("nothing to undo")
}

test "p and P are only letters while a form is open" {
  var desk = Desk(forecasts(["6:30"]), seven_songs, "6:00")
  _ = desk.press("aPop\t60\r")
  expect desk.titles() == "Pop Forecast"
}

test "at any gap that isn't past, the screen names p and P, even beside a hint or a form" {
  (songs, time, advice): (List<Song>, Size, Text) = each(
    (three_songs, 200, "Press f to fill it, with no fade, or n for other songs:"),
    (three_songs, 540, "3:25 may fade 0:20 Lagoon"),
    ([Song("Tape", 40_000, 39_000)], 2000, "fading 10:33:20, or n for other songs:"),
    (three_songs, 3000, "Add an item or change a length."),
    ([], 200, "There are no songs to offer."),
  )
  var desk = Desk([Row { ..forecast(time), title: "Forecast ".repeat(10) }])
  desk.music = Music { songs, limit: Limit { rest_minutes: 10_080, plays_per_day: 1000 } }
  screen = desk.press(each("", "u", "a"))
  expect screen.contains(advice)
  expect screen.contains(
    if screen.contains("Press f") {
      "p plan gap P day"
    } else {
      "Press p to plan it with any number of songs, or P to plan later gaps too."
    }
  )
}

const plan_keys = "Press p to plan it with any number of songs, or P to plan later gaps too."

test "where no songs fit, a swap is offered, s makes it, and one u takes it back" {
  var desk = Desk(rows_named("Reef Moon Forecast", "6:06:37"), eight_songs, "6:00")
  cursor = each(0..4)
  before = desk.press(down.repeat(cursor))
  expect before.contains("GAP 0:07 at") and before.contains(plan_keys)
  expect before.contains("Press s to cut Moon and play Star (2:45) instead.")
  expect desk.press("s")
    .contains("06:04:00 06:04:12 Star 2:45 0:08/0:20 optional\n06:06:37 » On time")
  expect desk.titles() == "Reef Star Forecast" and desk.app.cursor == cursor
  log = air_log.to_csv(desk.app.order)
  expect log.contains("Star") and not log.contains("Moon")
  expect desk.press("u") == before and desk.press("u").contains("nothing to undo")
}

test "a swap goes up past a song that nothing can replace, and a row that isn't a song" {
  var rows = rows_named("Tide Talk Palm Forecast", "6:14")
  rows[1].length = 270
  var desk = Desk(rows, eight_songs, "6:00")
  expect desk.press("").contains("GAP 0:30 at")
  expect desk.press("s").contains("""
    06:00:00 06:00:00 Canoe 3:30 optional
    06:03:30 06:03:30 Talk 4:30 normal
    06:08:00 06:08:00 Palm 6:00 optional
    06:14:00 » On time
    """)
  expect desk.titles() == "Canoe Talk Palm Forecast"
}

test "the song nearest the bulletin is the one that's swapped" {
  var desk = Desk(rows_named("Tide Lagoon Forecast", "6:09"), eight_songs, "6:00")
  expect desk.press("").contains("GAP 1:00 at") and desk.press("s").contains("» On time")
  expect desk.titles() == "Tide Palm Forecast"
}

test "with no swap on offer, s changes nothing and says so, and there's nothing to undo" {
  (listed, time, advice) = each(
    ("Reef Moon Forecast Star Shell", "6:06:37", "No one, two or three songs fit"),
    ("Canoe Forecast", "6:06", "2:30 may fade 0:00 Moon"),
    ("Canoe Forecast", "6:03", "OVERRUN 0:30 at"),
    ("Moon Forecast", "6:02:30", "met to the second"),
    ("Moon", "6:00", "No bulletin follows"),
  )
  var desk = Desk(rows_named(listed, time), eight_songs, "6:00")
  (screen, order) = (desk.press(""), desk.app.order)
  expect screen.contains(advice) and not screen.contains("Press s")
  expect desk.press("s").ends_with("\nNothing changed: no swap is on offer.")
  expect desk.app.order == order and desk.press("u").contains("nothing to undo")
}

test "a song that n passed over isn't swapped in, even once the offers have come round again" {
  var desk = Desk(rows_named("Reef Moon Forecast", "6:06:37"), eight_songs, "6:00")
  expect desk.press("bNews\t6:12:02\t60\r{up}").contains("0:20 Star")
  expect desk.press("n").contains("first offer again")
  expect desk.press(up.repeat(5)).contains("cut Moon and play Shell (2:50)")
}

test "there's no swap while a song that was passed over can be offered" {
  var desk = Desk(rows_named("Canoe Forecast", "6:06"), eight_songs, "6:00")
  expect desk.press("nns").contains("Press f") and desk.titles() == "Canoe Forecast"
}

test "f, n and c do nothing at a swap, and s is only a letter while a form is open" {
  var desk = Desk(rows_named("Reef Moon Forecast", "6:06:37"), eight_songs, "6:00")
  before = desk.press("")
  expect desk.press(each("f", "n", "c", "as{escape}")) == before
}

fn long_swap(words: Size) -> Text {
  (cut, played) = ("{"Moon ".repeat(words)}set", "{"Star ".repeat(words)}rise")
  var desk = Desk([item(cut, 150), forecast(157)])
  desk.music.songs = [Song(cut, 150, 0), Song(played, 165, 20)]
  desk.press("")
}

test "a swap names two long titles in full, and the panel keeps its height" {
  screen = long_swap(each(0, 5, 16))
  expect screen.replace(" │\n│", "").contains("rise (2:45) instead. {plan_keys}")
  expect screen.lines().find_where(line => line.contains("GAP 0:07 at")) == 17
}

test "a swap whose titles are too long for the panel still names p and P" {
  screen = long_swap(200)
  expect screen.contains("Press s to cut Moon") and screen.contains(plan_keys)
}
