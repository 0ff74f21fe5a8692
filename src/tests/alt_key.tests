// Alt with a character, which a terminal sends as Esc and that character.
import server/scenarios { wait, write_file }
import ../helpers/keys { alt, backspace, down, escape }
import ../helpers/machine { open_day, press, quit_and_read_rows, screen, write_day }
import ../helpers/samples { at, eight_songs_csv, forecast, item }
import ../main as program

test "Alt with a letter isn't Esc and that letter, in a form or out of one" with scenarios {
  scenarios.run(program.main, autostart: false, () => {
    rows = [item("Notice", 90, 10, :essential), forecast(at("6:05:30"), 180)]
    write_file("radio/songs.csv", eight_songs_csv)
    write_day("2027-01-07", "6:00", rows)
    window = open_day()
    press(window, "{down}e{alt}d", "Edit the item")
    window.type_text(escape)
    wait(1s)
    expect not screen(window).contains("Edit the item")

    press(window, "{alt}d{alt}qaBirthday{alt}f\t1:00\r", "GAP 3:00")
    expect quit_and_read_rows(window) == [rows[0], item("Birthday", 60), rows[1]]
  })
}

test "Alt with any character opens and closes no form, changes no row and doesn't quit"
    with scenarios {
  set_time_limit(120s)

  // The forecast's time brings an offer, a swap or cuts, and the keys may open a form.
  (time, keys, shown) = each(
    ("6:06:30", "", "Press f"),
    ("6:02:37", "", "Press s"),
    ("6:01", "", "Press c"),
    ("6:06:30", "e", "Edit the item"),
    ("6:06:30", "aChat\t60\t\t", "New item"),
    ("6:06:30", "bNews\t7:00\t60", "New fixed bulletin"),
    ("6:06:30", "\r60", "Actual duration"),
  )
  scenarios.run(program.main, autostart: false, () => {
    rows = [item("Moon", 150), forecast(at(time))]
    write_file("radio/songs.csv", eight_songs_csv)
    write_day("2027-01-07", "6:00", [item("Mistake", 5)] + rows)
    window = open_day()
    press(window, "{down}d{keys}", shown)  // Now there's something to undo.
    before = screen(window)
    ascii = List.filled_by(128, code => Char(u8(code))).filter(char => char != '\x1b')
    for char in ascii + ['ā', 'ʻ'] {
      window.type_text("{alt}{char}")
      wait(100ms)
      expect if keys.is_empty() { screen(window) == before } else { screen(window).contains(shown) }
    }

    window.type_text(escape)
    wait(100ms)
    expect quit_and_read_rows(window) == rows
  })
}

test "in a field, Alt moves by a word and deletes one" with scenarios {
  scenarios.run(program.main, autostart: false, () => {
    window = open_day()
    press(window, "aFuneral notice Tui family", "Tui family")
    press(window, "{alt}{backspace}{alt}b{alt}dSina\t1:30\r", "normal")
    expect quit_and_read_rows(window).map(row => row.title) == ["Funeral notice Sina"]
  })
}
