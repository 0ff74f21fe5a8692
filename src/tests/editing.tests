// Adding, editing, moving and deleting rows, and undoing that.
import ../air_log
import ../app { App }
import ../helpers/desk { Desk }
import ../helpers/keys { clear, down, escape, right }
import ../helpers/samples { with_actual, eight_songs, forecast, item, order_of, rows_named }
import ../models/timing_model { Sketches, rows_of }
import ../view { hint_time }

test "an item is added below the cursor" {
  var desk = Desk([item("Welcome", 60), item("Close", 30), forecast(600)])
  screen = desk.press("{down}aQuiet Māui\t1:30\t5\t{right}\r")
  expect screen.contains(
    "00:01:00 00:08:05 Quiet Māui 1:30 0:05 essential\n00:02:30 00:09:30 Close"
  )
  expect desk.press("{down}{down}aLast\t10\r").contains("Last 0:10 normal\n00:03:10 » GAP 6:50")
}

test "on a gap's line only a acts, and it adds just above the bulletin, even past midnight" {
  rows = rows_named("Talk Forecast", "24:03")
  var desk = Desk(rows, eight_songs, "23:58")
  before = desk.press(down.repeat(2))
  expect before.contains("24:00:00 » GAP 3:00")
  for key in ["\r", "e", "d"] {
    expect desk.press(key) == before and desk.app.order.rows == rows
  }

  expect desk.press("atide\r").contains("""
    24:00:00 24:00:00 Tide 3:00 normal
    24:03:00 » On time
    24:03:00 24:03:00 Forecast 3:00 FIXED
    """)
  expect desk.app.order.rows == [rows[0], item("Tide", 180), rows[1]]
  expect air_log.to_csv(desk.app.order).contains("24:00:00,Tide,normal")
}

test "a song from the library needs only its title" {
  var desk = Desk([])
  expect desk.press("areef\r").contains("Reef 3:20 0:10 normal")
  expect desk.press("aReefs\r").contains("Write the length as")
}

test "a form that's refused says why, and stays open to be corrected" {
  (keys, reason) = each(
    ("a \t10\r", "Give it a title."),
    ("ax\t3:5\r", "Write the length as"),
    ("ax\t10\tten\r", "Write the overlap as"),
    ("ax\t10\t11\r", "can't be longer than the item"),
    ("bx\t48:00\t10\r", "Write the time as"),
    ("bx\t0:10\t10\r", "already a bulletin at 00:10:00"),
  )
  var desk = Desk([forecast(600)])
  expect desk.press(keys).contains(reason)
  expect not desk.press(escape).contains(reason) and desk.app.order.rows == [forecast(600)]
}

test "a bulletin is placed by its time, which editing it can't change" {
  var desk = Desk([item("Welcome", 60)])
  expect desk.press("bTides\t0:05\t45\r").contains("» GAP 4:00\n00:05:00 00:05:00 Tides 0:45 FIXED")
  expect desk.press("e!\t{clear}1:00\r").contains("00:05:00 00:05:00 Tides! 1:00 FIXED")
}

test "editing an item keeps what wasn't retyped" {
  var desk = Desk([with_actual(item("Birth", 60, 5, :essential), 58)])
  _ = desk.press("{down}es\r")
  expect desk.app.order.rows == [with_actual(item("Births", 60, 5, :essential), 58)]
}

test "the sign-on can be changed" {
  var desk = Desk([item("Welcome", 60), forecast(600)])
  expect desk.press("e{clear}0:09:01\r").contains("» OVERRUN 0:01")
}

test "an item moves past a bulletin, and stops at either end" {
  var desk = Desk([item("One", 60), forecast(600)])
  expect desk.press("{down}]]").contains("00:12:00 - One")
  expect desk.press("[[").contains("00:00:00 00:09:00 One")
}

test "a bulletin can't be moved, and only a capital D deletes it" {
  var desk = Desk([item("One", 60), forecast(600)])
  expect desk.press("{down.repeat(3)}[").contains("A bulletin is fixed")
  expect desk.press("d").contains("press capital D")
  expect desk.titles() == "One Forecast"
  desk.session.advance(hint_time)
  expect desk.press("").contains("q quit")
  _ = desk.press("D")
  expect desk.titles() == "One"
}

test "deleting a bulletin doesn't skip the item below it" {
  var desk = Desk([forecast(600), item("One", 60), item("Two", 60)])
  expect desk.press("{down}{down}D\r").contains("Actual duration of One")
}

test "after any row is deleted, the cursor is on the first line of the next, or else the last line" (
  sketches: Sketches,
) {
  rows = rows_of(sketches)
  order = order_of(rows)
  for index in 0..rows.size {
    var state = App.new(order)
    state.select(state.lines().find(:row(index)) else panic("each row has a line"))
    state.delete_row()
    lines = state.lines()
    next = lines.find_where(line => line == :junction(index) or line == :row(index))
    expect state.cursor == (next else lines.size - 1)
  }
}

test "each kind of change can be undone" {
  var desk = Desk([item("One", 60), item("Two", 60), forecast(600)])
  before = desk.press(down)
  expect desk.press(each("d", "]", "ax\t5\r", "bx\t1:00\t5\r", "e!\r", "\r5\r")) != before
  expect desk.press("u") == before and desk.app.cursor == 1
  expect desk.press("u").contains("nothing to undo")
}
