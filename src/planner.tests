// Compares plans with the plain model, on generated days.
import ./helpers/drawn_station { DrawnStation, music_of, passed_over_keys }
import ./helpers/samples { order_of }
import ./models/timing_model { Sketch, Sketches, Small, rows_of, timed }
import ./row { Row }

// The day ends with three gaps, so that songs can come round again.
fn day_of(sketches: [Sketch], last: Small) -> List<Row> {
  rows_of(sketches + [:bulletin(6, 1, 0), :bulletin(9, 9, 0), :bulletin(last, 1, 0)])
}

test "every gap gets a plan that the plain model allows, and is counted" (
  sketches: Sketches,
  last: Small,
  drawn: DrawnStation,
) {
  set_time_limit(120s)
  (before, station) = (day_of(sketches, last), drawn.station(:tight))
  var order = order_of(before)
  tally = plan(edit order, 0, before.size, music_of(station), passed_over_keys(station))

  var rows = copy before, tried = 0, open = 0
  for index, entry in timed(before) {
    if entry.margin <= 0 or before[index..].any(row => row.actual is not none) { continue }
    bulletin = index + rows.size - before.size
    added = order.rows[bulletin..order.rows.find(entry.row) else panic("the bulletin has gone")]
    expect station.plans(rows, bulletin)
      .map(songs => songs.map(song => song.row()))
      .has(added.list())
    rows = rows[..bulletin] + added + rows[bulletin..]
    tried += 1
    if timed(rows)[bulletin + added.size].margin > 0 { open += 1 }
  }

  expect order.rows == rows
  expect (tally.songs_added, tally.gaps_tried, tally.gaps_open)
    == (rows.size - before.size, tried, open)
}

test "a planned day keeps to the limit, moves no row, and meets a bulletin that an offer could" (
  sketches: Sketches,
  last: Small,
  drawn: DrawnStation,
) {
  set_time_limit(120s)
  (rows, station) = (day_of(sketches, last), drawn.station(:tight))
  (unplanned, music, passed_over) = (order_of(rows), music_of(station), passed_over_keys(station))
  var order = copy unplanned
  _ = plan(edit order, 0, rows.size, music, passed_over)

  after = timed(order.rows)
  for song in after.filter(entry => not rows.has(entry.row)) {
    station.expect_within_limit(after, song)
  }

  for index, was in timed(rows) {
    now = after.first_where(entry => entry.row == was.row) else panic("a row has gone")
    expect (now.start, now.on_air) == (was.start, was.on_air)
    expect now.margin == was.margin or 0 <= now.margin < was.margin

    is_open = was.margin > 0 and not unplanned.is_past(index)
    if is_open and offers.find(unplanned, index, music, passed_over) is not none {
      var one_gap = copy unplanned
      added = plan(edit one_gap, index, index + 1, music, passed_over).songs_added
      expect timed(one_gap.rows)[index + added].margin == 0
    }
  }
}
