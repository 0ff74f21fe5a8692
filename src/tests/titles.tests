// Titles that are spelled differently, but are one song.
import server/scenarios { read_file, wait, write_file }
import ../helpers/desk { Desk }
import ../helpers/machine { day_file, log_file, open_day, press, screen, write_day }
import ../helpers/samples { at, forecast, item, marks, order_of }
import ../library { Song }
import ../main as program
import ../music { Music, plays }

const hawaii_calls = Song("Hawaiʻi Calls", 200, 0)

test "a song isn't offered after itself, however its ʻokina and spaces were typed" {
  title = each("Hawai'i Calls", "HAWAI’I   calls")
  var desk = Desk([forecast(at("6:06:40"))], [hawaii_calls], "6:00")
  screen = desk.press("a{title}\t3:20\r")
  expect screen.contains("GAP 3:20 at") and screen.contains("No one, two or three songs fit")
}

test "a title without the ʻokina, or with another accent, is another song" {
  title = each("Hawaii Calls", "Hāwaiʻi Calls")
  var desk = Desk([forecast(at("6:06:40"))], [hawaii_calls], "6:00")
  screen = desk.press("a{title}\t3:20\r")
  expect screen.contains("GAP 3:20 at") and screen.contains("may fade 0:00 Hawaiʻi Calls")
}

test "a title that's typed with an apostrophe finds the song, as the library writes it" {
  var desk = Desk([forecast(at("6:06:40"))], [hawaii_calls], "6:00")
  _ = desk.press("ahawai'i calls\r")
  expect desk.app.order.rows[0] == item("Hawaiʻi Calls", 200)
}

test "two spellings in the library are one song" {
  var desk = Desk([forecast(at("6:06:40"))], [hawaii_calls], "6:00")
  desk.music.songs =
    library.parse("title,length,fade\nHawaiʻi Calls,3:20,\nHawai'i Calls,3:20,\n").songs
  screen = desk.press("")
  expect screen.contains("GAP 6:40 at") and screen.contains("No one, two or three songs fit")
}

type Letter = plain | accented | okina | space

fn Letter.spelled(self, choice: u8) -> Text {
  ways: List<Text> = match self {
    :plain => ["k", "K"]
    :accented => ["ā", "Ā", "a\u{304}"]
    :okina => marks
    :space => [" ", "   ", "\u{a0}", "\u{202f}", "\u{2007} \u{3000}"]
  }

  ways[Int(choice) % ways.size]
}

// Each has the choice of how the library spells it, and of how the presenter does.
type Letters = List<(Letter, u8, u8)> where it.size <= 8

test "any two spellings of a title are one song, wherever titles are compared" (letters: Letters) {
  set_time_limit(120s)
  listed = "A{letters.map(((letter, choice, _)) => letter.spelled(choice)).join("")}z"
  typed = "A{letters.map(((letter, _, choice)) => letter.spelled(choice)).join("")}z"
  (song, twin, one_slot) = (Song(listed, 200, 0), Song(typed, 200, 0), forecast(at("6:03:20")))
  (two_slots, no_offer) = (forecast(at("6:06:40")), "No one, two or three songs fit")

  var resting = Desk([two_slots], [song], "6:00")
  expect resting.press("a{typed}\t3:20\r").contains(no_offer)
  expect resting.app.order.rows == [item(typed, 200), two_slots]

  evening = [forecast(at("18:00"))] + List.filled(3, item(typed, 200))
  var played_out = Desk([one_slot] + evening, [song], "6:00")
  expect played_out.press("").contains(no_offer)

  var next_day = Desk([forecast(200)])
  next_day.music = Music { songs: [song], other_days: plays(order_of([item(typed, 200)])) }
  expect next_day.press("").contains(no_offer)

  var by_title = Desk([], [song, twin], "6:00")
  _ = by_title.press("a{typed}\r")
  expect by_title.app.order.rows == [item(listed, 200)]

  var passed_over = Desk([one_slot], [song, twin, Song("Reef", 201, 1)], "6:00")
  expect not passed_over.press("").contains("Reef") and passed_over.press("n").contains("Reef")

  var listed_twice = Desk([two_slots], [song, twin], "6:00")
  expect listed_twice.press("").contains(no_offer)
}

const hawaii_library = "title,length,fade\nHawaiʻi Calls,3:20,0\n"

test "a song rests after yesterday's play of it with an apostrophe" with scenarios {
  scenarios.run(program.main, autostart: false, () => {
    write_file("radio/songs.csv", hawaii_library)
    write_day("2027-01-06", "23:30", [item("Hawai'i Calls", 200)])
    write_day("2027-01-07", "0:00", [forecast(200)])
    window = open_day()
    press(window, "", "GAP 3:20 at")
    expect screen(window).contains("No one, two or three")
  })
}

test "a title is shown and saved as it was typed, though it's a play of the library's song"
    with scenarios {
  title = "HAWAI’I   calls"
  scenarios.run(program.main, autostart: false, () => {
    write_file("radio/songs.csv", hawaii_library)
    write_day("2027-01-07", "6:00", [forecast(at("6:06:40"))])
    window = open_day()
    press(window, "a{title}\t3:20\r", "GAP 3:20 at")
    wait(1s)
    expect read_file(day_file) is some(saved) and saved.contains(title)
    expect read_file(log_file) is some(log) and log.contains(title)
    expect screen(window).contains(title) and screen(window).contains("No one, two or three")
  })
}
