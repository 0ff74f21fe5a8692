// The songs that are offered for a gap, and the keys f and n.
import server/scenarios { write_file }
import ../helpers/desk { Desk }
import ../helpers/keys { down, up }
import ../helpers/machine { open_day, press, quit_and_read_rows, screen, write_day }
import ../helpers/samples { eight_songs_csv, forecast, forecasts, item }
import ../library { title_key }
import ../main as program
import ../repeats { Play }

test "an actual duration that opens a gap brings an offer, and f fills it" {
  var desk = Desk([item("Talk", 600), forecast(600)])
  screen = desk.press("{down}\r1:00\r")
  expect screen.contains("GAP 9:00 at") and screen.contains("fill it, fading 0:15")
  expect screen.contains("3:25 may fade 0:20 Lagoon")
  expect desk.press("f").contains("00:10:00 » On time")
  expect desk.titles() == "Talk Canoe Reef Lagoon Forecast"
  expect desk.press("u") == screen
}

test "a song that's typed in after the bulletin isn't offered before it" {
  var desk = Desk([forecast(200), item("REEF", 10)])
  expect desk.press("").contains("Lagoon")
  expect desk.press("alagoon\t1\r").contains("No one, two or three songs fit")
}

test "n offers other songs, and comes round again" {
  var desk = Desk([forecast(200)])
  expect desk.press("").contains("Reef")
  expect desk.press("n").contains("Lagoon")
  expect desk.press("n").contains("first offer again")
  _ = desk.press("nf")
  expect desk.titles() == "Lagoon Forecast"
}

test "the second offer isn't called the first, however quickly n is pressed" {
  var desk = Desk([forecast(200)])
  screen = desk.press("nnn")
  expect screen.contains("Lagoon") and not screen.contains("first offer again")
}

test "n doesn't say that no other songs fit, if one would with a song that was passed over" {
  // Canoe fills this with either Reef or Lagoon.
  var desk = Desk([forecast(350)])
  expect desk.press("n").contains("Nothing fits without a song you passed over")
}

test "a song that was passed over is still offered if nothing else fits" {
  var desk = Desk([forecast(200), forecast(875)])
  expect desk.press("n{down}{down}").contains("Reef")
}

test "a song that was passed over stays so when the offers for another gap run out" {
  var desk = Desk([forecast(200), forecast(470)])
  expect desk.press("n").contains("Lagoon")
  expect desk.press("{down}{down}n").contains("first offer again")
  expect desk.press("{up}{up}").contains("Lagoon")
}

test "a song that was passed over still rests after its play on another day" {
  var desk = Desk([forecast(200), forecast(470)])
  desk.music.other_days = [Play { key: title_key("Canoe"), time: -600 }]
  expect desk.press("n{down}{down}").contains("No one, two or three songs fit")
  _ = desk.press("f")
  expect desk.titles() == "Forecast Forecast"
}

test "a song stays passed over after f and u, but not after a restart" with scenarios {
  scenarios.run(program.main, autostart: false, () => {
    write_file("radio/songs.csv", eight_songs_csv)
    write_day("2027-01-07", "6:00", forecasts(["6:02:40"]))
    window = open_day()
    press(window, "", "may fade 0:20  Star")
    expect screen(window).contains("fading 0:05")
    press(window, "n", "may fade 0:15  Shell")
    expect screen(window).contains("fading 0:10")

    press(window, "f", "On time")
    press(window, "u", "GAP 2:40 at")
    expect screen(window).contains("may fade 0:15  Shell")
    expect quit_and_read_rows(window) == forecasts(["6:02:40"])
    press(open_day(), "", "may fade 0:20  Star")
  })
}
