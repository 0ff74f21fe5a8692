import ./air_log
import ./helpers/desk { Desk, margin_words }
import ./helpers/drawn_station { DrawnStation, music_of }
import ./helpers/keys { clear, down, escape, up }
import ./helpers/samples {
  aired, at, eight_songs, forecast, forecasts, item, marks, morning, order_of, rows_named,
  seven_songs, seven_songs_csv, three_songs, titles,
}
import ./library { Song, title_key }
import ./models/timing_model { Sketches, Small, clock_text, rows_of, timed }
import ./repeats { Limit, Play }
import ./row { Actual, Row }

test "an overrun offers cuts, and c makes them" {
  var desk =
    Desk([item("Ad", 20), item("Funeral", 90, 0, :essential), item("Chat", 30), forecast(100)])
  screen = desk.press("")
  expect screen.contains("OVERRUN 0:40 at 00:01:40 Forecast")
  expect screen.contains("Ad (saves 0:20), Chat (saves 0:30)")
  expect desk.press("c").contains("» GAP 0:10") and desk.titles() == "Funeral Forecast"
  expect desk.press("u") == screen
}

test "it says so if cuts can't cover an overrun" {
  var desk = Desk([item("Ad", 20), item("Funeral", 107, 0, :essential), forecast(100)])
  expect desk.press("").contains("cut 1 item, which still leaves 0:07 over")
  expect desk.press("cc").contains("Nothing here may be cut")
  expect desk.titles() == "Funeral Forecast"
}

test "an item isn't cut once a row below it has gone out" {
  keys = each(
    // The bulletin's duration is entered.
    "{down.repeat(4)}\r2:00\r{up.repeat(4)}",
    // The second item's duration is entered, and the one that was assumed for the first is cleared.
    "{down}{down}\r1:00\r{up}{up}\r{clear}\r",
  )
  var desk = Desk([item("Reef", 200), item("Talk", 60), forecast(230)])
  screen = desk.press(keys)
  expect screen.contains("OVERRUN 0:30 at") and not screen.contains("Press c")
  _ = desk.press("c")
  expect desk.titles() == "Reef Talk Forecast"
}

test "it says why nothing is cut above a row that has gone out, until that duration is cleared" {
  var desk = Desk([item("Talk", 60), forecast(30), forecast(600)])
  expect desk.press("{down.repeat(5)}\r2:00\r{up.repeat(5)}").contains("too late to cut")
  _ = desk.press("{down.repeat(5)}\r{clear}\r{up}{up}\r{clear}\r")
  expect desk.press(up.repeat(3)).contains("Press c to cut 1 item")
}

test "an actual duration that opens a gap brings an offer, and f fills it" {
  var desk = Desk([item("Talk", 600), forecast(600)])
  screen = desk.press("{down}\r1:00\r")
  expect screen.contains("GAP 9:00 at") and screen.contains("fill it, fading 0:15")
  expect screen.contains("3:25 may fade 0:20 Lagoon")
  expect desk.press("f").contains("00:10:00 » On time")
  expect desk.titles() == "Talk Canoe Reef Lagoon Forecast"
  expect desk.press("u") == screen
}

const morning_songs: List<Song> = [Song("Reef", 200, 0), Song("Lagoon", 180, 0)]

test "a gap has no offer once a row below its bulletin has gone out, until that's taken back" {
  var desk = Desk(morning(), morning_songs, "6:00")
  screen = desk.press("{down.repeat(4)}\r9:00\r{up.repeat(5)}")
  expect screen.contains("GAP 3:20 at") and not screen.contains("Reef")
  expect screen.contains("too late to fill")

  // A blank clears the duration that was assumed for the forecast too.
  _ = desk.press(each("u", "{down.repeat(4)}\r{clear}\r"))
  again = desk.press(up.repeat(4))
  expect desk.app.cursor == 0 and again.contains("GAP 3:20 at") and again.contains("0:00 Reef")
}

test "a gap isn't past when only the items above it have gone out" {
  var desk = Desk(morning(), morning_songs, "6:00")
  expect desk.press("{down}\r11:40\r").contains("0:00 Reef")
  expect desk.press("f").contains("06:11:40 06:11:40 Reef 3:20 optional\n06:15:00 » On time")
}

test "what really went out in a past gap can be added by hand" {
  var desk = Desk(morning(), morning_songs, "6:00")
  screen = desk.press("{down.repeat(3)}\r3:00\r{up}{up}aLagoon\r")
  expect screen.contains("06:11:40 06:12:00 Lagoon 3:00 normal\n06:14:40 » GAP 0:20")
}

test "n offers other songs, and comes round again" {
  var desk = Desk([forecast(200)])
  expect desk.press("").contains("Reef")
  expect desk.press("n").contains("Lagoon")
  expect desk.press("n").contains("first offer again")
  _ = desk.press("nf")
  expect desk.titles() == "Lagoon Forecast"
}

test "the second offer isn't called the first, however quickly n is pressed" {
  var desk = Desk([forecast(200)])
  screen = desk.press("nnn")
  expect screen.contains("Lagoon") and not screen.contains("first offer again")
}

test "n doesn't say that no other songs fit, if one would with a song that was passed over" {
  // Canoe fills this with either Reef or Lagoon.
  var desk = Desk([forecast(350)])
  expect desk.press("n").contains("Nothing fits without a song you passed over")
}

test "a song that was passed over is still offered if nothing else fits" {
  var desk = Desk([forecast(200), forecast(875)])
  expect desk.press("n{down}{down}").contains("Reef")
}

test "a song that was passed over stays so when the offers for another gap run out" {
  var desk = Desk([forecast(200), forecast(470)])
  expect desk.press("n").contains("Lagoon")
  expect desk.press("{down}{down}n").contains("first offer again")
  expect desk.press("{up}{up}").contains("Lagoon")
}

test "a song that was passed over still rests after its play on another day" {
  var desk = Desk([forecast(200), forecast(470)])
  desk.music.other_days = [Play { key: title_key("Canoe"), time: -600 }]
  expect desk.press("n{down}{down}").contains("No one, two or three songs fit")
  _ = desk.press("f")
  expect desk.titles() == "Forecast Forecast"
}

test "a song that's typed in after the bulletin isn't offered before it" {
  var desk = Desk([forecast(200), item("REEF", 10)])
  expect desk.press("").contains("Lagoon")
  expect desk.press("alagoon\t1\r").contains("No one, two or three songs fit")
}

const hawaii_calls = Song("Hawaiʻi Calls", 200, 0)

test "a song isn't offered after itself, however its ʻokina and spaces were typed" {
  title = each("Hawai'i Calls", "HAWAI’I   calls")
  var desk = Desk([forecast(at("6:06:40"))], [hawaii_calls], "6:00")
  screen = desk.press("a{title}\t3:20\r")
  expect screen.contains("GAP 3:20 at") and screen.contains("No one, two or three songs fit")
}

test "a title without the ʻokina, or with another accent, is another song" {
  title = each("Hawaii Calls", "Hāwaiʻi Calls")
  var desk = Desk([forecast(at("6:06:40"))], [hawaii_calls], "6:00")
  screen = desk.press("a{title}\t3:20\r")
  expect screen.contains("GAP 3:20 at") and screen.contains("may fade 0:00 Hawaiʻi Calls")
}

test "a title that's typed with an apostrophe finds the song, as the library writes it" {
  var desk = Desk([forecast(at("6:06:40"))], [hawaii_calls], "6:00")
  _ = desk.press("ahawai'i calls\r")
  expect desk.app.order.rows[0] == item("Hawaiʻi Calls", 200)
}

test "two spellings in the library are one song" {
  var desk = Desk([forecast(at("6:06:40"))], [hawaii_calls], "6:00")
  desk.music.songs =
    library.parse("title,length,fade\nHawaiʻi Calls,3:20,\nHawai'i Calls,3:20,\n").songs
  screen = desk.press("")
  expect screen.contains("GAP 6:40 at") and screen.contains("No one, two or three songs fit")
}

type Letter = plain | accented | okina | space

fn Letter.spelled(self, choice: u8) -> Text {
  ways: List<Text> = match self {
    :plain => ["k", "K"]
    :accented => ["ā", "Ā", "a\u{304}"]
    :okina => marks
    :space => [" ", "   ", "\u{a0}", "\u{202f}", "\u{2007} \u{3000}"]
  }

  ways[Int(choice) % ways.size]
}

// Each has the choice of how the library spells it, and of how the presenter does.
type Letters = List<(Letter, u8, u8)> where it.size <= 8

test "any two spellings of a title are one song, wherever titles are compared" (letters: Letters) {
  set_time_limit(120s)
  listed = "A{letters.map(((letter, choice, _)) => letter.spelled(choice)).join("")}z"
  typed = "A{letters.map(((letter, _, choice)) => letter.spelled(choice)).join("")}z"
  (song, twin, one_slot) = (Song(listed, 200, 0), Song(typed, 200, 0), forecast(at("6:03:20")))
  (two_slots, no_offer) = (forecast(at("6:06:40")), "No one, two or three songs fit")

  var resting = Desk([two_slots], [song], "6:00")
  expect resting.press("a{typed}\t3:20\r").contains(no_offer)
  expect resting.app.order.rows == [item(typed, 200), two_slots]

  evening = [forecast(at("18:00"))] + List.filled(3, item(typed, 200))
  var played_out = Desk([one_slot] + evening, [song], "6:00")
  expect played_out.press("").contains(no_offer)

  var next_day = Desk([forecast(200)])
  next_day.music = Music { songs: [song], other_days: advice.plays(order_of([item(typed, 200)])) }
  expect next_day.press("").contains(no_offer)

  var by_title = Desk([], [song, twin], "6:00")
  _ = by_title.press("a{typed}\r")
  expect by_title.app.order.rows == [item(listed, 200)]

  var passed_over = Desk([one_slot], [song, twin, Song("Reef", 201, 1)], "6:00")
  expect not passed_over.press("").contains("Reef") and passed_over.press("n").contains("Reef")

  var listed_twice = Desk([two_slots], [song, twin], "6:00")
  expect listed_twice.press("").contains(no_offer)
}

table Action  | keys: Str {
  cursor_up   | up
  cursor_down | down
  add         | "aChat\t1:37\t4\r"
  retype      | "e\t{clear}0:30\r{escape}"
  run_short   | "\r{clear}0:05\r"
  run_long    | "\r{clear}7:00\r"
  move_up     | "["
  move_down   | "]"
  cut         | "c"
  fill        | "f"
  decline     | "n"
  swap        | "s"
  plan_gap    | "p"
  plan_day    | "P"
  undo        | "u"
}

type Actions = List<Action> where it.size <= 25

// Counts the pairs of a song's plays that start less than three hours apart.
fn close_plays(order: Order) -> Int {
  slots = order.slots()
  var pairs = 0
  for j, row in order.rows {
    if not three_songs.any(song => song.title == row.title) { continue }
    for i in 0..j {
      is_close = (slots[i].start - slots[j].start).abs() < 10_800
      if order.rows[i].title == row.title and is_close { pairs += 1 }
    }
  }

  pairs
}

test "a song may be planned again once a later sign-on has moved its play a full rest away" {
  var desk = Desk([forecast(200), forecast(520)])
  desk.music.songs = [Song("Reef", 200, 0)]
  expect desk.press("fP").contains("the limit on repeats rules out every song")
  screen = desk.press("e{clear}7:00\rP")
  expect screen.contains("07:00:00 00:00:00 Reef") and screen.contains("00:05:20 00:05:20 Reef")
}

test "through any session, bulletins and essentials stay, and an offer meets its bulletin" (
  actions: Actions,
) {
  set_time_limit(120s)
  var desk =
    Desk([item("Funeral", 90, 0, :essential), item("Talk", 160, 9), forecast(600), forecast(920)])
  var screen = desk.press(""), was_spread_out = false
  for action in actions {
    close_before = close_plays(desk.app.order)
    is_filling = action is :fill and screen.contains("Press f")
    screen = desk.press(action.keys)
    if is_filling { expect screen.contains("met to the second") }

    rows = desk.app.order.rows
    expect rows.filter_map(row => row.fixed_time()) == [600, 920]
    expect titles(rows).contains("Funeral")

    // The whole day is shorter than a song's rest, until `run_long` makes the sign-on 7:00.
    if desk.app.order.sign_on == at("7:00") { was_spread_out = true }
    if not was_spread_out {
      expect three_songs.all(song => rows.count(row => row.title == song.title) <= 1)
    } else if action is :fill | :plan_gap | :plan_day {
      expect close_plays(desk.app.order) == close_before
    }
  }
}

test "a hint is about the last key, however quickly they come" (actions: Actions) {
  set_time_limit(120s)
  rows = [forecast(200), item("Talk", 160, 9), forecast(680)]
  var quick = Desk(rows), slow = Desk(rows)
  for action in actions {
    slow.session.advance(hint_time)
    _ = slow.press("")
    expect quick.press(action.keys) == slow.press(action.keys)
  }
}

type Reply = next_line | fill | decline | cut | undo
type Replies = List<Reply> where it.size <= 16

// The titles that the panel names, in their order.
fn named_in(screen: Str) -> List<Text> {
  panel = screen.cut_text("Press").1 else return []
  panel.words().filter(word => word.lower_ascii().starts_with("row")).map(word => "{word}")
}

test "f and c do just what the panel says, and songs keep to the limit once they're in" (
  sketches: Sketches,
  drawn: DrawnStation,
  replies: Replies,
) {
  set_time_limit(120s)
  var desk = Desk(rows_of(sketches + [:bulletin(5, 1, 0)]))
  station = drawn.station(:loose)
  desk.music = music_of(station)
  var screen = desk.press("")
  for reply in replies + [:fill, :cut, :fill] {
    (before, named) = (timed(desk.app.order.rows), named_in(screen))
    (is_offer, is_cut) = (screen.contains("Press f"), screen.contains("Press c"))
    bulletin = desk.app.next_bulletin() else 0
    screen = desk.press(match reply {
      :next_line => down
      :fill => "f"
      :decline => "n"
      :cut => "c"
      :undo => "u"
    })

    after = timed(desk.app.order.rows)
    if reply is :fill and is_offer {
      end = bulletin + named.size
      expect after[bulletin..end].map(entry => entry.row.title) == named and after[end].margin == 0
      expect (after[..bulletin] + after[end..]).map(entry => entry.start)
        == before.map(entry => entry.start)
      for song in after[bulletin..end] { station.expect_within_limit(after, song) }
    } else if reply is :cut and is_cut {
      expect (after.map(entry => entry.row.title) + named).sorted()
        == before.map(entry => entry.row.title).sorted()
    } else if reply is not :undo {
      expect after == before
    }
  }
}

test "in any day, a past gap is shown as too late and left alone, and every other gets an offer" (
  sketches: Sketches,
  aired_index: Small,
  is_assumed: Bool,
) {
  set_time_limit(120s)
  var rows = rows_of(sketches)
  if aired_index < rows.size { rows[aired_index].actual = Actual { length: 1, is_assumed } }
  for index, entry in timed(rows) {
    if entry.margin <= 0 { continue }
    var desk = Desk(rows)
    desk.music = Music { songs: [Song("Drums", 60, 59)] }  // This fits any gap in such a day.
    desk.app.select(desk.app.lines().find(:junction(index)) else panic("each gap has a line"))
    screen = desk.press("")
    is_past = rows[index..].any(row => row.actual is not none)
    expect screen.contains("╭ {margin_words(entry.margin)} at {clock_text(entry.start)}")
    expect screen.contains("too late to fill") == is_past
    expect screen.contains("Drums") != is_past and screen.contains("p plan") != is_past
    if is_past {
      expect desk.press("nf") == screen and desk.app.order.rows == rows
    }
  }
}

type Choices = List<u8> where it.size <= 30

// The other sessions finish each form, and never click.
test "no run of keys and clicks panics, or leaves the cursor outside the table" (
  sketches: Sketches,
  choices: Choices,
) {
  set_time_limit(120s)
  var desk = Desk(rows_of(sketches))
  _ = desk.press("")
  for choice in choices {
    events = desk.session.active_events()
    desk.session.send_event(events[Int(choice) % events.size])
    _ = desk.press(if choice % 3 == 0 { "1" } else { "" })
    expect desk.app.cursor < desk.app.lines().size
  }
}

test "every item that c will cut is named, even if the panel has to grow" {
  greetings = List.filled_by(12, n => item("Greetings to the family of number {n}.", 30))
  var desk = Desk(greetings + [forecast(0)])
  (_, some(panel)) = desk.press("").cut_text("Press c to cut 12 items") else panic("no cuts")
  words = panel.replace("│", "").words().list().join(" ")
  expect greetings.all(row => words.contains("{row.title} (saves 0:30)"))
}

test "a list of cuts that's too long for that is counted and marked, and leaves room for the table" {
  var desk = Desk(List.filled(60, item("Greetings to the family", 30)) + [forecast(0)])
  desk.session.resize(each((80, 24), (80, 12)))
  screen = desk.press("")
  expect screen.contains("Press c to cut 60 items") and screen.contains("Sign-on")
  expect screen.contains("… │\n╰")
}

test "c makes every cut that the panel counts, including those that it has no room to name" {
  var desk = Desk(List.filled(60, item("Greetings to the family", 30)) + [forecast(0)])
  expect desk.press("").contains("Press c to cut 60 items")
  _ = desk.press("c")
  expect desk.app.order.rows == [forecast(0)]
}

test "p plans a run that meets the bulletin, as optional items" {
  var desk = Desk(forecasts(["6:20:30"]), seven_songs, "6:00")
  screen = desk.press("p")
  expect desk.titles() == "Reef Lagoon Palm Tide Moon Forecast"
  expect screen.contains("Moon 2:30 optional\n06:20:30 » On time")
  expect screen.ends_with("\n5 songs added, 0 gaps still open.")
}

test "p drops a song from the run so that another can close it, and fades only that one" {
  var desk = Desk(forecasts(["6:20:35"]), seven_songs, "6:00")
  screen = desk.press("p")
  expect desk.titles() == "Reef Lagoon Palm Tide Star Forecast"
  expect screen.contains("06:18:00 06:18:10 Star 2:45 0:10/0:20 optional\n06:20:35 » On time")
}

test "p keeps an artist's songs apart" {
  var desk = Desk(forecasts(["6:21:30"]), seven_songs, "6:00")
  artists = ["artist", "Mele", "MELE", "Sina", "", "", "", ""]
  lines = List.filled_by(artists.size, i => "{seven_songs_csv.lines()[i]},{artists[i]}")
  desk.music.artists = library.parse(lines.join("\n")).artists
  _ = desk.press("p")
  expect desk.titles() == "Reef Palm Tide Canoe Lagoon Forecast"
}

test "p adds the whole run if nothing closes it, and a press that adds nothing isn't undone" {
  var desk = Desk(forecasts(["6:40"]), seven_songs, "6:00")
  before = desk.press("")
  screen = desk.press("p")
  expect desk.titles() == "Reef Lagoon Palm Tide Canoe Star Moon Forecast"
  expect screen.contains("» GAP 13:15") and screen.ends_with("\n7 songs added, 1 gap still open.")
  expect desk.press("p")
    .ends_with("\nNo songs added, 1 gap still open: the limit on repeats rules out every song.")
  expect desk.press("u") == before and desk.press("u").contains("nothing to undo")
}

test "p leaves out a song that's typed in below the bulletin" {
  var desk = Desk(forecasts(["6:17:30"]) + [item("reef", 240)], seven_songs, "6:00")
  _ = desk.press("p")
  expect desk.titles() == "Lagoon Palm Tide Canoe Forecast reef"
}

test "p leaves out a song that was passed over for another gap" {
  var desk = Desk(forecasts(["6:04", "6:21"]), seven_songs, "6:00")
  expect desk.press("").contains("0:00 Reef")
  _ = desk.press("n{down}{down}p")
  expect desk.titles() == "Forecast Lagoon Palm Tide Forecast"
}

test "p leaves the cursor where f does" {
  (rows, keys) = ([item("Talk", 60)] + forecasts(["6:05"]), down.repeat(each(0..3)))
  var planned = Desk(rows, seven_songs, "6:00"), filled = Desk(rows, seven_songs, "6:00")
  _ = (planned.press("{keys}p"), filled.press("{keys}f"))
  expect planned.titles() == "Talk Reef Forecast" and planned.app.order == filled.app.order
  expect planned.app.cursor == filled.app.cursor
}

test "if p adds nothing, it says why, and there's nothing to undo" {
  (rows, reason): (List<Row>, Text) = each(
    ([], ": no bulletin follows"),
    (forecasts(["6:00", "6:30"]), ": this bulletin is on time"),
    (forecasts(["5:59", "6:30"]), ": this is an overrun, not a gap"),
    ([aired(forecast(at("6:15")), 180)], ": this gap is past"),
    (forecasts(["6:02:24"]), ", 1 gap still open: no song that may be used is short enough"),
  )
  var desk = Desk(rows, seven_songs, "6:00")
  expect desk.press("p").ends_with("\nNo songs added{reason}.") and desk.app.order.rows == rows
  expect desk.press("u").contains("nothing to undo")
}

test "p says so if the library is empty, or its songs were passed over" {
  var desk = Desk(forecasts(["6:04"]), [], "6:00")
  expect desk.press("p").ends_with("there are none in songs.csv.")
  desk.music.songs = [Song("Reef", 240, 0)]
  expect desk.press("np").ends_with("n and the limit on repeats leave no song.")
}

test "P plans each gap in order, counting the songs before it, and one u takes it all back" {
  var desk = Desk(forecasts(["6:15", "6:29:45", "6:45"]), seven_songs, "6:00")
  desk.music.limit = each(Limit {}, Limit { rest_minutes: 0, plays_per_day: 1 })
  before = desk.press("")
  screen = desk.press("P")
  expect desk.titles() == "Reef Lagoon Palm Forecast Tide Canoe Star Moon Forecast Forecast"
  expect screen.contains("06:15:00 » On time") and screen.contains("06:29:45 » On time")
  expect screen.contains("» GAP 12:15") and screen.ends_with("\n7 songs added, 1 gap still open.")
  expect desk.press("u") == before
}

test "P leaves alone the gaps above the one that the panel shows" {
  var desk = Desk(forecasts(["6:04", "6:12", "6:19"]), seven_songs, "6:00")
  expect desk.press("{down}{down}P").ends_with("\n2 songs added, 0 gaps still open.")
  expect desk.titles() == "Forecast Lagoon Forecast Reef Forecast"
}

test "P goes on past a past gap and an overrun, which stay in the table and the log" {
  rows = forecasts(["6:15", "6:33", "6:40"])
  var desk = Desk([aired(rows[0], 180), rows[1], item("Talk", 300), rows[2]], seven_songs, "6:00")
  expect desk.press("p").ends_with("\nNo songs added: this gap is past.")
  screen = desk.press("P")
  expect desk.titles() == "Forecast Reef Lagoon Palm Forecast Talk Forecast"
  expect screen.contains("» GAP 15:00") and screen.contains("» OVERRUN 1:00")
  expect screen.ends_with("\n3 songs added, 0 gaps still open.")
  log = air_log.to_csv(desk.app.order)
  expect log.contains("06:00:00,,gap,00:15:00") and log.contains("06:40:00,,overrun,00:01:00")
}

test "if P finds no gap to try, it says so, and there's nothing to undo" {
  var desk = Desk(forecasts(["6:00", "6:02"]), seven_songs, "6:00")
  expect desk.press("P").ends_with("each bulletin is on time, overrun or past.")
  expect desk.press("u").contains("nothing to undo")
}

test "p and P are only letters while a form is open" {
  var desk = Desk(forecasts(["6:30"]), seven_songs, "6:00")
  _ = desk.press("aPop\t60\r")
  expect desk.titles() == "Pop Forecast"
}

test "at any gap that isn't past, the screen names p and P, even beside a hint or a form" {
  (songs, time, advice): (List<Song>, Size, Text) = each(
    (three_songs, 200, "Press f to fill it, with no fade, or n for other songs:"),
    (three_songs, 540, "3:25 may fade 0:20 Lagoon"),
    ([Song("Tape", 40_000, 39_000)], 2000, "fading 10:33:20, or n for other songs:"),
    (three_songs, 3000, "Add an item or change a length."),
    ([], 200, "There are no songs to offer."),
  )
  var desk = Desk([Row { ..forecast(time), title: "Forecast ".repeat(10) }])
  desk.music = Music { songs, limit: Limit { rest_minutes: 10_080, plays_per_day: 1000 } }
  screen = desk.press(each("", "u", "a"))
  expect screen.contains(advice)
  expect screen.contains(
    if screen.contains("Press f") {
      "p plan gap P day"
    } else {
      "Press p to plan it with any number of songs, or P to plan later gaps too."
    }
  )
}

const plan_keys = "Press p to plan it with any number of songs, or P to plan later gaps too."

test "where no songs fit, a swap is offered, s makes it, and one u takes it back" {
  var desk = Desk(rows_named("Reef Moon Forecast", "6:06:37"), eight_songs, "6:00")
  cursor = each(0..4)
  before = desk.press(down.repeat(cursor))
  expect before.contains("GAP 0:07 at") and before.contains(plan_keys)
  expect before.contains("Press s to cut Moon and play Star (2:45) instead.")
  expect desk.press("s")
    .contains("06:04:00 06:04:12 Star 2:45 0:08/0:20 optional\n06:06:37 » On time")
  expect desk.titles() == "Reef Star Forecast" and desk.app.cursor == cursor
  log = air_log.to_csv(desk.app.order)
  expect log.contains("Star") and not log.contains("Moon")
  expect desk.press("u") == before and desk.press("u").contains("nothing to undo")
}

test "a swap goes up past a song that nothing can replace, and a row that isn't a song" {
  var rows = rows_named("Tide Talk Palm Forecast", "6:14")
  rows[1].length = 270
  var desk = Desk(rows, eight_songs, "6:00")
  expect desk.press("").contains("GAP 0:30 at")
  expect desk.press("s").contains("""
    06:00:00 06:00:00 Canoe 3:30 optional
    06:03:30 06:03:30 Talk 4:30 normal
    06:08:00 06:08:00 Palm 6:00 optional
    06:14:00 » On time
    """)
  expect desk.titles() == "Canoe Talk Palm Forecast"
}

test "the song nearest the bulletin is the one that's swapped" {
  var desk = Desk(rows_named("Tide Lagoon Forecast", "6:09"), eight_songs, "6:00")
  expect desk.press("").contains("GAP 1:00 at") and desk.press("s").contains("» On time")
  expect desk.titles() == "Tide Palm Forecast"
}

test "with no swap on offer, s changes nothing and says so, and there's nothing to undo" {
  (listed, time, advice) = each(
    ("Reef Moon Forecast Star Shell", "6:06:37", "No one, two or three songs fit"),
    ("Canoe Forecast", "6:06", "2:30 may fade 0:00 Moon"),
    ("Canoe Forecast", "6:03", "OVERRUN 0:30 at"),
    ("Moon Forecast", "6:02:30", "met to the second"),
    ("Moon", "6:00", "No bulletin follows"),
  )
  var desk = Desk(rows_named(listed, time), eight_songs, "6:00")
  (screen, order) = (desk.press(""), desk.app.order)
  expect screen.contains(advice) and not screen.contains("Press s")
  expect desk.press("s").ends_with("\nNothing changed: no swap is on offer.")
  expect desk.app.order == order and desk.press("u").contains("nothing to undo")
}

test "a gap that's past gets no swap" {
  var desk = Desk(rows_named("Reef Moon Forecast", "6:06:37"), eight_songs, "6:00")
  screen = desk.press("{down.repeat(4)}\r3:00\r{up.repeat(4)}s")
  expect screen.contains("too late to fill") and desk.titles() == "Reef Moon Forecast"
}

test "a song that n passed over isn't swapped in, even once the offers have come round again" {
  var desk = Desk(rows_named("Reef Moon Forecast", "6:06:37"), eight_songs, "6:00")
  expect desk.press("bNews\t6:12:02\t60\r{up}").contains("0:20 Star")
  expect desk.press("n").contains("first offer again")
  expect desk.press(up.repeat(5)).contains("cut Moon and play Shell (2:50)")
}

test "there's no swap while a song that was passed over can be offered" {
  var desk = Desk(rows_named("Canoe Forecast", "6:06"), eight_songs, "6:00")
  expect desk.press("nns").contains("Press f") and desk.titles() == "Canoe Forecast"
}

test "f, n and c do nothing at a swap, and s is only a letter while a form is open" {
  var desk = Desk(rows_named("Reef Moon Forecast", "6:06:37"), eight_songs, "6:00")
  before = desk.press("")
  expect desk.press(each("f", "n", "c", "as{escape}")) == before
}

fn long_swap(words: Size) -> Text {
  (cut, played) = ("{"Moon ".repeat(words)}set", "{"Star ".repeat(words)}rise")
  var desk = Desk([item(cut, 150), forecast(157)])
  desk.music.songs = [Song(cut, 150, 0), Song(played, 165, 20)]
  desk.press("")
}

test "a swap names two long titles in full, and the panel keeps its height" {
  screen = long_swap(each(0, 5, 16))
  expect screen.replace(" │\n│", "").contains("rise (2:45) instead. {plan_keys}")
  expect screen.lines().find_where(line => line.contains("GAP 0:07 at")) == 17
}

test "a swap whose titles are too long for the panel still names p and P" {
  screen = long_swap(200)
  expect screen.contains("Press s to cut Moon") and screen.contains(plan_keys)
}

test "the song that's on air isn't swapped, though a later one is" {
  var desk = Desk(rows_named("Talk Moon Palm Forecast", "6:10:30"), eight_songs, "6:00")
  screen = desk.press("{down}\r1:53\r")
  expect screen.contains("GAP 0:07 at") and not screen.contains("Press s")
  expect desk.press("s").ends_with("\nNothing changed: no swap is on offer.")
  expect desk.titles() == "Talk Moon Palm Forecast"

  var later = Desk(rows_named("Talk Palm Moon Forecast", "6:10:30"), eight_songs, "6:00")
  expect later.press("{down}\r1:53\r").contains("Press s to cut Moon and play Star")
}

test "the song that's on air isn't cut, though a later one is" {
  var desk = Desk(rows_named("Talk Moon Tide Forecast", "6:07:30"), eight_songs, "6:00")
  screen = desk.press("{down}\r3:00\r")
  expect screen.contains("OVERRUN 1:00 at") and screen.contains("│ Tide (saves 3:00) │")
  expect desk.press("c").contains("» GAP 2:00") and desk.titles() == "Talk Moon Forecast"

  var alone = Desk(rows_named("Talk Moon Forecast", "6:04:30"), eight_songs, "6:00")
  expect alone.press("{down}\r3:00\rc").contains("Nothing here may be cut")
  expect alone.titles() == "Talk Moon Forecast"
}

test "the item on air can still be faded, changed by hand and followed by songs" {
  var desk = Desk(rows_named("Talk Star Forecast", "6:04:45"), eight_songs, "6:00")
  expect desk.press("{down}\r2:05\r").contains("Star 2:45 0:05/0:20 optional\n06:04:45 » On time")
  (keys, expected): (Text, Text) = each(
    ("e!\r", "Talk Star! Forecast"),
    ("]", "Talk Forecast Star"),
    ("d", "Talk Forecast"),
    ("e\t{clear}10\t{clear}\rf", "Talk Star Moon Forecast"),
  )
  _ = desk.press(keys)
  expect desk.titles() == expected
}
