// These tests run the whole program on a simulated machine, to see what it does with its folder.
import server/scenarios { power_loss, read_file, run_command, set_disk_fault, wait, write_file }
import ./helpers/keys { down, up }
import ./helpers/machine {
  day_file, log_file, open_day, press, quit_and_read_rows, screen, write_day,
}
import ./helpers/samples {
  with_actual, at, eight_songs_csv, forecast, forecasts, item, rows_named, seven_songs_csv, titles,
}
import ./main as program

test "an actual duration survives a power cut a second later" with scenarios {
  scenarios.run(program.main, autostart: false, () => {
    press(open_day(), "aWelcome\t60\r\r1:07\r", "1:07")
    wait(1s)
    power_loss()
    expect read_file(log_file) is some(log) and log.contains("00:01:07,actual")
    press(open_day(), "", "1:07")
  })
}

test "a save isn't put off by steady typing" with scenarios {
  scenarios.run(program.main, autostart: false, () => {
    window = open_day()
    press(window, "aWelcome\t60\r", "Welcome")
    for _ in 0..10 {
      window.type_text("aChat\t5\r")
      wait(100ms)
    }

    expect read_file(day_file) is some(saved) and saved.contains("Welcome")
  })
}

test "a failed save is retried until the disk works again" with scenarios {
  scenarios.run(program.main, autostart: false, () => {
    window = open_day()
    press(window, "", "Sign-on")
    set_disk_fault(:full)
    press(window, "bForecast\t6:30\t60\r", "NOT SAVED")
    set_disk_fault(:ok)
    press(window, "", "Running order for 2027-01-07")
    expect screen(window).contains("1 gap  0 overruns")
    expect read_file(day_file) is some(saved) and saved.contains("Forecast")
  })
}

test "if the disk and then the power fail during a save, the order is whole and its log catches up"
    with scenarios {
  steps = each(0..14)
  scenarios.run(program.main, autostart: false, () => {
    window = open_day()
    press(window, "aWelcome\t60\r", "Welcome")
    wait(1s)
    set_disk_fault(:error_after(steps), optional: true)
    press(window, "\r1:07\r", "1:07")
    wait(1s)
    power_loss()
    set_disk_fault(:ok)

    reopened = open_day()
    press(reopened, "", "Welcome")
    wait(1s)
    log = read_file(log_file) else panic("there's no log")
    expect log.contains("Welcome") and log.contains("1:07") == screen(reopened).contains("1:07")
  })
}

test "a second copy is refused while the first has the folder" with scenarios {
  scenarios.run(program.main, autostart: false, () => {
    first = open_day()
    press(first, "", "Sign-on")
    second = open_day()
    expect second.wait_for_exit(2s) == 1 and screen(second).contains("open in another window")
    press(first, "aWelcome\t60\r", "Welcome")
  })
}

test "a new day has the last one's sign-on and bulletins, and nothing else" with scenarios {
  scenarios.run(program.main, autostart: false, () => {
    write_day("2026-12-01", "4:00", [])
    write_day("2026-12-24", "5:00", [item("Carol", 60), with_actual(forecast(at("5:30")), 77)])
    write_day("2027-01-08", "7:00", [])
    window = open_day()
    press(window, "", "GAP 30:00 at 05:30:00")
    expect not screen(window).contains("1:17")
  })
}

test "a new day's bulletins have no assumed durations, and the day before is left as it was"
    with scenarios {
  scenarios.run(program.main, autostart: false, () => {
    write_file("radio/songs.csv", eight_songs_csv)
    write_day("2027-01-07", "6:00", forecasts(["6:00"]) + rows_named("Reef Forecast Talk", "6:07"))
    first = open_day()
    press(first, "{down.repeat(3)}\r4:00\r{down}{down}\r2:00\r", "No bulletin follows")
    bulletins = quit_and_read_rows(first).filter(row => row.is_bulletin())
    expect bulletins.map(row => row.actual?.is_assumed) == [true, true]
    saved = read_file(day_file)

    next = open_day("2027-01-08")
    press(next, down.repeat(2), "GAP 4:00 at 06:07:00")
    expect screen(next).contains("4:00  may fade 0:00  Reef")
    next.type_text("q")
    expect next.wait_for_exit(2s) == 0 and read_file(day_file) == saved

    // A new day is saved only once it's changed.
    again = open_day("2027-01-08")
    press(again, "aWelcome\t60\r", "Welcome")
    expect quit_and_read_rows(again, "2027-01-08")
      == [item("Welcome", 60)] + forecasts(["6:00", "6:07"])
    expect read_file(day_file) == saved
  })
}

test "an overlap that a file gives to a bulletin doesn't hide an overrun" with scenarios {
  first = `{"title":"Tides","role":{"bulletin":10},"length":60,"overlap":30}`
  second = `{"title":"Forecast","role":{"bulletin":50},"length":60}`
  scenarios.run(program.main, autostart: false, () => {
    write_file(day_file, "\{\"sign_on\":10,\"rows\":[{first},{second}]}")
    window = open_day()
    press(window, "", "» OVERRUN 0:20")
    expect not screen(window).contains("0:30")
  })
}

test "a song's rest reaches into the days before and after, to the second" with scenarios {
  (date, start, rest_minutes, expected) = each(
    ("2027-01-06", "21:00:00", 180, "Press f"),
    ("2027-01-06", "21:00:01", 180, "No one, two or three"),
    ("2027-01-05", "45:00:01", 180, "No one, two or three"),
    ("2027-01-14", "00:03:20", 10_080, "Press f"),
    ("2027-01-14", "00:03:19", 10_080, "No one, two or three"),
  )
  scenarios.run(program.main, autostart: false, () => {
    write_file("radio/songs.csv", "title,length,fade\nReef,3:20,0\n")
    write_file("radio/repeats.json", "\{\"rest_minutes\": {rest_minutes}}")
    write_day(date, start, [item("Reef", 200)])
    write_day("2027-01-07", "0:00", [forecast(200)])
    press(open_day(), "", expected)
  })
}

test "every nearby day is searched for plays, in any row and however the title was typed"
    with scenarios {
  scenarios.run(program.main, autostart: false, () => {
    write_file(
      "radio/songs.csv",
      "title,length,fade\nReef,200,0\nTōfā,201,1\nCanoe,202,2\nTides,203,3\n",
    )
    write_file("radio/repeats.json", `{"rest_minutes": 2880}`)
    write_day("2026-06-01", "6:00", [item("Tides", 200)])
    write_day("2027-01-05", "6:00", [item("Talk", 60), with_actual(item("REEF", 200), 190)])
    write_day("2027-01-06", "6:00", [forecast(at("6:00")), item("tōfā", 200, 0, :essential)])
    write_day("2027-01-07", "0:00", [forecast(200)])
    write_day("2027-01-08", "6:00", [item("Canoe", 200), item("Talk", 60)])
    window = open_day()
    press(window, "", "may fade 0:03  Tides")
    press(window, "n", "first offer again")
  })
}

test "the station's plays a day are counted in the order as it stands, and not as it was saved"
    with scenarios {
  scenarios.run(program.main, autostart: false, () => {
    write_file("radio/songs.csv", "title,length,fade\nReef,3:20,0\n")
    write_file("radio/repeats.json", `{"plays_per_day": 1}`)
    rows = [forecast(200), item("Reef", 200), forecast(at("12:00")), item("Reef", 200)]
    write_day("2027-01-07", "0:00", rows)
    window = open_day()
    press(window, "{down.repeat(3)}d{up.repeat(2)}", "No one, two or three")
    press(window, "{down.repeat(4)}d{up.repeat(4)}", "Press f")
  })
}

// Presses p and quits, and returns the titles that were saved.
fn planned_titles() -> Text {
  window = open_day()
  press(window, "p", "songs added")
  titles(quit_and_read_rows(window))
}

test "a song's turn counts the seven days on either side, and not the eighth" with scenarios {
  (reef, lagoon, palm) =
    each(("2027-01-06", "2026-12-31", "2026-12-30"), ("2027-01-08", "2027-01-14", "2027-01-15"))
  scenarios.run(program.main, autostart: false, () => {
    write_file("radio/songs.csv", seven_songs_csv)
    write_day(reef, "6:00", [item("Reef", 240)])
    write_day(lagoon, "6:00", [item("Lagoon", 300)])
    write_day(palm, "6:00", [item("Palm", 360)])
    write_day("2027-01-07", "6:00", [forecast(at("6:26:45"), 180)])
    expect planned_titles() == "Palm Tide Canoe Star Moon Lagoon Reef Forecast"
  })
}

test "a plan goes by the artists in songs.csv" with scenarios {
  scenarios.run(program.main, autostart: false, () => {
    write_file("radio/songs.csv", "title,Artist,length,fade\nA,Mele,60,\nB,Mele,60,\nC,Sina,60,\n")
    write_day("2027-01-07", "6:00", [forecast(at("6:03"))])
    expect planned_titles() == "A C B Forecast"
  })
}

test "a long rest reaches the eighth day, but a song's turn still doesn't" with scenarios {
  scenarios.run(program.main, autostart: false, () => {
    write_file("radio/songs.csv", seven_songs_csv)
    write_file("radio/repeats.json", `{"rest_minutes": 11520}`)
    write_day("2026-12-30", "6:00", [item("Reef", 240), item("Lagoon", 300)])
    write_day("2027-01-07", "6:00", [forecast(at("6:10"), 180)])
    expect planned_titles() == "Reef Palm Forecast"
  })
}

test "a mistake in a day that neither a rest nor a turn reaches is ignored" with scenarios {
  scenarios.run(program.main, autostart: false, () => {
    for date in ["2026-12-30", "2027-01-15"] { write_file("radio/{date}.json", "damaged") }
    write_day("2027-01-07", "6:00", [])
    press(open_day(), "", "Sign-on")
  })
}

test "a mistake in a file that offers or plans depend on is reported" with scenarios {
  (name, contents) = each(
    ("songs.csv", "title,length,fade\nReef,long,0\n"),
    ("repeats.json", `{"rest_minute": 600}`),
    ("repeats.json", `{"plays_per_day": 0}`),
    ("2027-01-06.json", "damaged"),
    ("2027-01-14.json", "damaged"),
  )
  scenarios.run(program.main, autostart: false, () => {
    write_file("radio/{name}", contents)
    ended = run_command("radio --date 2027-01-07")
    expect ended.exit_code == 1 and ended.stderr.contains(name)
  })
}
