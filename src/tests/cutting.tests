// The cuts that are suggested for an overrun, and the key c.
import ../helpers/desk { Desk }
import ../helpers/samples { forecast, item }

test "an overrun offers cuts, and c makes them" {
  var desk =
    Desk([item("Ad", 20), item("Funeral", 90, 0, :essential), item("Chat", 30), forecast(100)])
  screen = desk.press("")
  expect screen.contains("OVERRUN 0:40 at 00:01:40 Forecast")
  expect screen.contains("Ad (saves 0:20), Chat (saves 0:30)")
  expect desk.press("c").contains("» GAP 0:10") and desk.titles() == "Funeral Forecast"
  expect desk.press("u") == screen
}

test "it says so if cuts can't cover an overrun" {
  var desk = Desk([item("Ad", 20), item("Funeral", 107, 0, :essential), forecast(100)])
  expect desk.press("").contains("cut 1 item, which still leaves 0:07 over")
  expect desk.press("cc").contains("Nothing here may be cut")
  expect desk.titles() == "Funeral Forecast"
}

test "every item that c will cut is named, even if the panel has to grow" {
  greetings = List.filled_by(12, n => item("Greetings to the family of number {n}.", 30))
  var desk = Desk(greetings + [forecast(0)])
  (_, some(panel)) = desk.press("").cut_text("Press c to cut 12 items") else panic("no cuts")
  words = panel.replace("│", "").words().list().join(" ")
  expect greetings.all(row => words.contains("{row.title} (saves 0:30)"))
}

test "a list of cuts that's too long for that is counted and marked, and leaves room for the table" {
  var desk = Desk(List.filled(60, item("Greetings to the family", 30)) + [forecast(0)])
  desk.session.resize(each((80, 24), (80, 12)))
  screen = desk.press("")
  expect screen.contains("Press c to cut 60 items") and screen.contains("Sign-on")
  expect screen.contains("… │\n╰")
}

test "c makes every cut that the panel counts, including those that it has no room to name" {
  var desk = Desk(List.filled(60, item("Greetings to the family", 30)) + [forecast(0)])
  expect desk.press("").contains("Press c to cut 60 items")
  _ = desk.press("c")
  expect desk.app.order.rows == [forecast(0)]
}
