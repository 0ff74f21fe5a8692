import ./helpers/samples { with_actual, forecast, item, order_of, titles }
import ./row { Row }

fn cut_rows(rows: [Row], overrun: Size) -> List<Row> {
  choose(order_of(rows + [forecast(9000)]), rows.size, overrun).map(cut => rows[cut.index])
}

test "the shortest item that covers the overrun is cut" {
  expect titles(cut_rows([item("a", 200), item("b", 40), item("c", 10)], 30)) == "b"
}

test "optional items go before normal ones" {
  rows = [item("a", 20, 0, :optional), item("b", 200), item("c", 100, 0, :optional)]
  expect titles(cut_rows(rows, 120)) == "a c"
  expect titles(cut_rows(rows, 121)) == "b"
}

test "an overlap that's already counted isn't saved again" {
  expect titles(cut_rows([item("a", 30, 5), item("b", 60)], 26)) == "b"
}

test "however great the overrun, essentials, rows that have gone out and other blocks are left alone" {
  rows = [
    item("early", 50),
    forecast(50),
    with_actual(item("gone", 50), 50),
    item("death", 50, 0, :essential),
    item("song", 50),
  ]
  expect titles(cut_rows(rows, 5000)) == "song"
}

test "only an item that's directly below the last duration is on air" {
  talk = with_actual(item("talk", 50), 50)
  (above, expected): (List<Row>, Text) = each(
    ([], "a b"),
    ([talk], "b"),
    ([with_actual(forecast(0), 120)], "b"),
    ([talk, forecast(50)], "a b"),
  )
  expect titles(cut_rows(above + [item("a", 50), item("b", 50)], 5000)) == expected
}

test "the cuts cover the overrun if any could, and none is needless" (
  items: List<(u8, Importance)>,
  overrun: u8,
) {
  rows = items.map(((length, importance)) => item("x", length, 0, importance))
  cut = cut_rows(rows, overrun)
  saved = cut.sum(row => row.length)
  most = rows.filter(row => row.role != :item(:essential)).sum(row => row.length)
  expect saved >= min(Int(overrun), most)
  expect cut.all(row => saved - row.length < overrun)
}
