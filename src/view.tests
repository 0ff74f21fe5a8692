import ./row { Row }
import ./samples { aired, forecast, item, order_of }

const down = "\x1b[B"

// The app and its screen, with no terminal.
type Desk { app: App, session: ui.Session }

fn Desk.new(rows: [Row]) -> Desk {
  Desk { app: App.new(order_of(rows)), session: ui.Session.new((80, 24)) }
}

// Types the keys, and returns what's then on the screen, with one space between words.
fn Desk.press(edit self, keys: Str) -> Text {
  @session.send_keys(keys, uses_alt: false)
  frame = @session.render((edit provider) => with ui.View = edit provider { show(edit @app) })
  frame.text().lines().map(line => line.words().list().join(" ")).join("\n")
}

test "the table shows each row's times, and the margin before each bulletin" {
  var desk = Desk([
    aired(item("Welcome", 60), 62),
    item("Isa Lei", 200, 10, :optional),
    forecast(259),
    item("Funeral", 90, 0, :essential),
    forecast(470),
    item("Talk", 60, 5),
    forecast(644),
    item("Close", 30),
  ])
  expect desk.press("").contains("""
    Start Latest Item Length Overlap Importance Actual
    00:00:00 Sign-on
    00:00:00 00:00:07 Welcome 1:00 normal 1:02
    00:01:02 00:01:09 Isa Lei 3:20 0:03/0:10 optional
    00:04:19 » On time
    00:04:19 00:04:19 Forecast 2:00 FIXED
    00:06:19 00:06:20 Funeral 1:30 essential
    00:07:49 » GAP 0:01
    00:07:50 00:07:50 Forecast 2:00 FIXED
    00:09:50 00:09:49 Talk 1:00 0:05/0:05 normal
    00:10:45 » OVERRUN 0:01
    00:10:44 00:10:44 Forecast 2:00 FIXED
    00:12:44 - Close 0:30 normal
    """)
}

test "a long order scrolls" {
  var desk = Desk(List.filled(50, item("Song", 60)) + [forecast(3600)])
  expect not desk.press("").contains("» GAP")
  expect desk.press(down.repeat(51)).contains("00:50:00 » GAP 10:00")
}
