import ./helpers/samples { forecast, item, order_of, titles }
import ./models/timing_model { Sketches, rows_of, timed }

test "a new bulletin goes below the rows that start before it" {
  (time, expected) = each((0, "Forecast a b"), (100, "a Forecast b"), (101, "a b Forecast"))
  var order = order_of([item("a", 100), item("b", 100)])
  _ = order.add_bulletin(forecast(time))
  expect titles(order.rows) == expected
}

test "a new bulletin follows an earlier one, however far that's overrun" {
  var order = order_of([item("a", 900), item("b", 100), forecast(300), item("c", 10)])
  expect order.add_bulletin(forecast(600)) == 4
  expect order.add_bulletin(forecast(300)) fails TimeTaken { time: 300 }
}

test "a new bulletin goes above a later one, however far that's overrun" {
  var order = order_of([item("a", 100), item("b", 900), forecast(300), item("c", 10)])
  expect order.add_bulletin(forecast(each(101, 299))) == 2
}

test "an item moves past a bulletin, which keeps its time" {
  var order = order_of([item("a", 100), forecast(300)])
  order.move_item(0, 1)
  expect order.slots().map(slot => slot.start) == [300, 420]
}

test "an actual duration retimes the rest, and clearing it puts them back" {
  var order = order_of([item("a", 100), item("b", 100), forecast(300)])
  order.set_actual(0, 93)
  expect order.slots().map(slot => slot.start) == [0, 93, 300]
  order.clear_actual(0)
  expect order.slots().map(slot => slot.start) == [0, 100, 300]
}

test "the overlap of a row that's in the past can't hide an overrun" {
  var order = order_of([item("a", 100, 10), item("b", 100), forecast(200)])
  order.set_actual(1, 105)
  expect order.rows[0].actual == Actual { length: 100, is_assumed: true }
  expect order.slots()[2].margin() == -5
}

test "an actual duration never changes a start at or above its row" (
  sizes: List<(u8, u8)>,
  time: u8,
  pick: u8,
  actual: u8,
) {
  items = sizes.map(((kept, overlap)) => item("a", Int(kept) + overlap, overlap))
  var order = order_of(items)
  _ = order.add_bulletin(forecast(Int(time) * 4))
  index = Int(pick) % order.rows.size
  before = order.slots()[..index + 1].map(slot => slot.start)
  order.set_actual(index, actual)
  expect order.slots()[..index + 1].map(slot => slot.start) == before
}

test "nor does it with several bulletins, or rows that have gone out" (
  sketches: Sketches,
  actual: u8,
) {
  rows = rows_of(sketches)
  for index in 0..rows.size {
    var order = order_of(rows)
    order.set_actual(index, actual)
    expect order.slots()[..index + 1].map(slot => slot.start)
      == timed(rows)[..index + 1].map(entry => entry.start)
  }
}

test "blanking any item's new duration puts the day back, from the nearest entered one on" (
  sketches: Sketches,
) {
  rows = rows_of(sketches)
  for index, row in rows {
    // If a later item before the next bulletin has a duration, the assumed ones rightly stay.
    next = rows[index..].first_where(later => later.is_bulletin() or later.actual is not none)
    if row.is_bulletin() or next?.role is some(:item(_)) { continue }
    var order = order_of(rows)
    order.set_actual(index, 7)
    entered = order.rows
    order.clear_actual(index)

    // A blank stops at the nearest entered duration, even if rows above that were untimed.
    stop = rows[..index].find_last_where(above => above.actual is not none) else 0
    expect order.rows == entered[..stop] + rows[stop..]
  }
}

// B is a bulletin and i is an item. After it, = is an entered duration and ~ an assumed one.
fn drawn_as(picture: Str) -> List<Row> {
  words = picture.words().list()
  List.filled_by(words.size, index => {
    word = words[index]
    row = if word.starts_with("B") { forecast(index * 600) } else { item("a", 60) }
    if word.size == 1 { return row }
    Row { ..row, actual: Actual { length: 60, is_assumed: word.ends_with("~") } }
  })
}

test "a blank clears upward only from the last item with a duration, and knows where to stop" {
  (before, index, after) = each(
    ("i~ B~ i~ i=", 3, "i~ B i i"),
    ("i~ B i~ i=", 3, "i~ B i i"),
    ("B= i~ i=", 2, "B= i i"),
    ("B~ i= i=", 2, "B~ i= i"),
    ("B~ i~ i= i~ i=", 4, "B~ i~ i= i i"),
    ("i~ i i~ i", 2, "i i i i"),
    ("i~ i= B~ i=", 1, "i i B~ i="),
    ("i~ i= i i~", 1, "i~ i i i~"),
    ("B~ i~ B=", 2, "B~ i~ B"),
    ("B~ i~ i", 2, "B~ i~ i"),
  )
  var order = order_of(drawn_as(before))
  order.clear_actual(index)
  expect order.rows == drawn_as(after)
}
