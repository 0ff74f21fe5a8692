// What the table and the panel show, and how they fit the window.
import extra/tui { Style }
import ../helpers/desk { Desk, margin_words }
import ../helpers/keys { down }
import ../helpers/samples { with_actual, eight_songs, forecast, forecasts, item }
import ../library { Song }
import ../models/timing_model { Sketches, Timed, clock_text, minutes_text, rows_of, timed }

test "the table shows each row's times, and the margin before each bulletin" {
  var desk = Desk([
    with_actual(item("Welcome", 60), 62),
    item("Isa Lei", 200, 10, :optional),
    forecast(259),
    item("Funeral", 90, 0, :essential),
    forecast(470),
    item("Talk", 60, 5),
    forecast(644),
    item("Close", 30),
  ])
  expect desk.press("").contains("""
    Start Latest Item Length Overlap Importance Actual
    00:00:00 Sign-on
    00:00:00 00:00:07 Welcome 1:00 normal 1:02
    00:01:02 00:01:09 Isa Lei 3:20 0:03/0:10 optional
    00:04:19 » On time
    00:04:19 00:04:19 Forecast 2:00 FIXED
    00:06:19 00:06:20 Funeral 1:30 essential
    00:07:49 » GAP 0:01
    00:07:50 00:07:50 Forecast 2:00 FIXED
    00:09:50 00:09:49 Talk 1:00 0:05/0:05 normal
    00:10:45 » OVERRUN 0:01
    00:10:44 00:10:44 Forecast 2:00 FIXED
    00:12:44 - Close 0:30 normal
    """)
}

// How a row's line begins, and for a bulletin, the line above it too.
fn expected_lines(entry: Timed) -> Text {
  latest = entry.latest.map(time => clock_text(time)) else "-"
  line = "{clock_text(entry.start)} {latest} {entry.row.title} {minutes_text(entry.row.length)} "
  if entry.row.role is :bulletin(_) {
    return "{clock_text(entry.start - entry.margin)} » {margin_words(entry.margin)}\n{line}FIXED"
  }

  faded = entry.row.length - entry.on_air
  if entry.row.actual is none and faded > 0 { "{line}{minutes_text(faded)}/" } else { line }
}

test "every time, gap and overrun on the screen is the plain model's" (sketches: Sketches) {
  set_time_limit(120s)
  rows = rows_of(sketches)
  var desk = Desk(rows)
  desk.session.resize((80, 36))
  screen = desk.press("")
  day = timed(rows)
  for entry in day { expect screen.contains("\n{expected_lines(entry)}") }

  gaps = day.count(entry => entry.margin > 0).with_noun("gap", "gaps")
  overruns = day.count(entry => entry.margin < 0).with_noun("overrun", "overruns")
  expect screen.starts_with("Running order for 2027-01-07 {gaps} {overruns}\n")
  if day.first_where(entry => entry.row.role is :bulletin(_)) is some(next) {
    expect screen.contains("╭ {margin_words(next.margin)} at {clock_text(next.start)}")
  }
}

test "the top line counts gaps in bold yellow and overruns in bold red, or none in plain green" {
  green = Style { color: :green }
  (yellow, red) = (Style { color: :yellow, bold: true }, Style { color: :red, bold: true })
  (times, expected): (List<Str>, List<(Text, Style)>) = each(
    (["6:01", "6:03"], [("1 gap", yellow), ("1 overrun", red)]),
    (["6:00"], [("0 gaps", green), ("0 overruns", green)]),
  )
  var desk = Desk(forecasts(times), eight_songs, "6:00")
  top_line = desk.render().runs()[0].map(run => (run.text, run.style))
  expect expected.all(count => top_line.has(count))
}

test "a long order scrolls" {
  var desk = Desk(List.filled(50, item("Song", 60)) + [forecast(3600)])
  expect not desk.press("").contains("» GAP")
  expect desk.press(down.repeat(51)).contains("00:50:00 » GAP 10:00")
}

test "advice is for the first bulletin below the cursor" {
  var desk = Desk([forecast(0), forecast(600)])
  expect desk.press(down).contains("On time at 00:00:00")
  expect desk.press(down).contains("GAP 8:00 at 00:10:00")
  expect desk.press("{down}{down}").contains("No bulletin follows")
}

test "the panel keeps its height whatever it advises, so that the table doesn't jump" {
  (time, advice) =
    each((50, "Press c"), (60, "met to"), (260, "Press f"), (600, "Lagoon"), (61, "No one"))
  var desk = Desk([item("Talk", 60), forecast(time)])
  lines = desk.press("").lines().map(line => "{line}")
  expect lines.any(line => line.contains(advice))
  expect lines.find_where(line => line.contains("at {clock_text(time)} Forecast")) == 17
}

type Extent = Int where 0 <= it <= 90

test "a screen of any size can be drawn" (columns: Extent, rows: Extent, has_dialog: Bool) {
  var desk = Desk([item("Talk", 400), forecast(600)])
  desk.session.resize((columns, rows))
  screen = desk.press(if has_dialog { "a" } else { "" })
  if columns >= 40 and rows >= 12 and not has_dialog { expect screen.contains("GAP 3:20") }
}
