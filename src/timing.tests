import ./helpers/samples { with_actual, forecast, item }
import ./row { Importance }

fn starts(rows: [Row]) -> List<Int> { time_rows(0, rows).map(slot => slot.start) }
fn margins(rows: [Row]) -> List<Int> { time_rows(0, rows).map(slot => slot.margin()) }

test "rows are timed forward from the sign-on, and backward from the bulletin" {
  slots = time_rows(100, [item("a", 60, 5), item("b", 200, 10), forecast(600), item("c", 30)])
  expect slots.map(slot => slot.start) == [100, 160, 600, 720]
  expect slots.map(slot => slot.latest) == [355, 410, 600, none]
  expect slots.map(slot => slot.margin()) == [0, 0, 240, 0]
}

test "a single second of gap or overrun shows" {
  (time, margin) = each((101, 1), (100, 0), (90, 0), (89, -1))
  expect margins([item("a", 100, 10), forecast(time)]) == [0, margin]
}

test "overlaps are used only as needed, those nearest the bulletin first" {
  rows = [item("a", 100, 10), item("b", 100, 10), item("c", 100, 10), forecast(287)]
  expect time_rows(0, rows).map(slot => slot.air_time) == [100, 97, 90, 120]
}

test "essential items' overlaps are used last, and also nearest the bulletin first" {
  (time, expected): (Size, List<Length>) =
    each((387, [100, 97, 100, 90]), (377, [100, 90, 97, 90]), (367, [97, 90, 90, 90]))
  rows =
    [:essential, :optional, :essential, Importance.normal].map(kind => item("a", 100, 10, kind))
  expect time_rows(0, rows + [forecast(time)])[..4].map(slot => slot.air_time) == expected
}

test "an overlap that can't be used, or is for another bulletin, doesn't spare an essential item" {
  (song, notice) = (item("song", 100, 10), item("notice", 100, 10, :essential))
  between = each(with_actual(item("talk", 50), 50), forecast(100, 50))
  expect time_rows(0, [song, between, notice, forecast(245), song]).map(slot => slot.air_time)
    == [100, 50, 95, 120, 100]
}

test "an overrun moves neither the bulletin nor what follows it" {
  rows = [item("a", 700), forecast(600), item("b", 30)]
  expect starts(rows) == [0, 600, 720] and margins(rows) == [0, -100, 0]
  expect time_rows(0, rows)[0].latest == -100
}

test "an actual duration takes the place of the length and the overlap" {
  expect margins([with_actual(item("a", 100, 10), 103), forecast(100)]) == [0, -3]
  expect starts([with_actual(forecast(0), 150), item("a", 100)]) == [0, 150]
}

test "a bulletin can overrun the next, and the sign-on can be too late for the first" {
  expect margins([forecast(0), forecast(100)]) == [0, -20]
  expect time_rows(50, [forecast(20)])[0].margin() == -30
}

test "with no bulletin, everything plays in full" {
  expect starts([]).is_empty()
  expect starts([item("a", 100, 10), item("b", 5)]) == [0, 100]
}
