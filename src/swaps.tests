import random
import ./app { App }
import ./helpers/drawn_station { DrawnStation, music_of, passed_over_keys }
import ./helpers/samples { with_actual, eight_songs, forecast, item, order_of }
import ./library { title_key }
import ./models/music_model { Station }
import ./models/timing_model { Sketch, rows_of, timed }
import ./repeats { Limit }
import ./row { Importance, Row }

const eight = Music { songs: eight_songs }

// Describes the swap for a bulletin that comes `gap` seconds after these rows.
fn offered(rows: [Row], gap: Size, music: Music, passed_over: [Text] = []) -> Text {
  end = order_of(rows).slots().last()?.end() else 0
  order = order_of(rows + [forecast(end + gap)])
  found = find(order, rows.size, music, Set.of(passed_over)) else return "none"
  "{found.song.title} for {rows[found.index].title}"
}

const moon = item("Moon", 150)

test "the new song fills the old row and the gap within its own fade, to the second" {
  (gap, expected) = each((4, "Star"), (15, "Star"), (16, "Shell"), (20, "Shell"), (30, "Tide"))
  expect offered([moon], gap, eight) == "{expected} for Moon"
  expect offered([moon], 21, eight) == "none"
}

test "another row's overlap doesn't make room for a song" {
  expect offered([moon, item("Talk", 60, 30)], 29, eight) == "none"
}

test "a song is known by its title, and is as long as its row says" {
  expect offered([item(" MOON", 200, 30)], 10, eight) == "Canoe for  MOON"
  expect offered([item("Moons", 200)], 10, eight) == "none"
}

test "an essential song is skipped for one above it" {
  importance = each(Importance.all)
  expect offered([item("Lagoon", 300), item("Moon", 150, 0, importance)], 60, eight)
    == if importance is :essential { "Palm for Lagoon" } else { "Canoe for Moon" }
}

test "a song that has gone out or is on air isn't cut, though one after it may be" {
  talk = with_actual(item("Talk", 60), 53)
  expect offered([with_actual(moon, 150)], 7, eight) == "none"
  expect offered([moon, talk], 7, eight) == "none"
  expect offered([talk, moon], 7, eight) == "none"
  expect offered([talk, item("Chat", 60), moon], 7, eight) == "Star for Moon"
}

test "the search stops at the bulletin before, even if that has a song's title" {
  expect offered([moon, Row { ..forecast(150, 150), title: "Moon" }], 7, eight) == "none"
  expect offered([], 7, eight) == "none"
}

test "a song that was passed over isn't swapped in, even if no other fits" {
  expect offered([moon], 5, eight, ["star"]) == "Shell for Moon"
  expect offered([moon], 4, eight, ["star"]) == "none"
}

test "a song doesn't replace itself, even from another library line and with no rest" {
  songs: List<Song> = [Song("Moon", 150, 0), Song("MOON", 157, 0)]
  expect offered([moon], 7, Music { songs, limit: Limit { rest_minutes: 0 } }) == "none"
}

test "the rest is measured from the old row's start, and from the bulletin" {
  (time, expected) =
    each((-10_800, "Star"), (-10_799, "Shell"), (11_016, "Shell"), (11_017, "Star"))
  music = Music { ..eight, other_days: [Play { key: title_key("Star"), time }] }
  expect offered([moon, item("Talk", 60)], 7, music) == "{expected} for Moon"
}

test "the turn is measured from the old row's start, and a tie goes by the library's order" {
  (time, expected) = each((50_217, "Star"), (50_218, "Shell"))
  turn_days: List<Play> = [Play { key: "star", time: -50_000 }, Play { key: "shell", time }]
  expect offered([moon, item("Talk", 60)], 7, Music { ..eight, turn_days }) == "{expected} for Moon"
}

test "the new song may be by the artist of the row above" {
  music = Music { ..eight, artists: Map.of_pairs([("reef", "mele"), ("star", "mele")]) }
  expect offered([item("Reef", 240), moon], 7, music) == "Star for Moon"
}

// Most rows are songs and most gaps are small, since a generated day seldom has a swap.
fn day_of_songs(seed: u64) -> (List<Row>, Station) {
  var rng = random.new(seed), sketches = List<Sketch>()
  for _ in 0..9 {
    sketches.push(match rng.below(16) {
      0 => :with_actual(rng.below(10), rng.below(3), rng.below(10))
      1..=4 => :bulletin(rng.below(10), 1, 0)
      else => :item(rng.below(10), rng.below(3), Importance.all[rng.below(3)])
    })
  }

  drawn = DrawnStation {
    songs: List.filled_by(9, _ => (rng.below(10), rng.below(10), 4 + rng.below(6), rng.below(10))),
    yesterday: List.filled_by(4, _ => (rng.below(10), rng.below(10))),
    passed_over: rng.below(10),
    has_rest: rng.below(2) == 0,
    plays_per_day: rng.below(10),
  }

  (rows_of(sketches + [:bulletin(rng.below(10), 1, 0)]), drawn.station(:tight))
}

// Presses `s` at a bulletin, and returns whether that made a swap.
fn check_swap(rows: [Row], bulletin: Size, station: Station) -> Bool {
  (order, music) = (order_of(rows), music_of(station))
  var state = App.new(order)
  state.select(state.lines().find(:junction(bulletin)) else panic("each bulletin has a line"))

  // A new App has passed over no song, so `find` is compared separately for those.
  expected = Station { ..station, passed_over: [] }.swap_for(rows, bulletin)
  expect (state.advice(bulletin, music) is :swap(_)) == (expected is not none)
  state.accept_swap(music)
  (index, song) = expected else {
    expect state.order == order
    return false
  }

  expect state.order.rows == rows[..index] + [song] + rows[index + 1..]
  found = find(order, bulletin, music, passed_over_keys(station))
  expect found.map(offered => (offered.index, offered.song.to_row()))
    == station.swap_for(rows, bulletin)

  (was, now) = (timed(rows), timed(state.order.rows))
  expect now[bulletin].margin == 0 and now[bulletin + 1..] == was[bulletin + 1..]
  for i in 0..=index {
    expect (now[i].start, now[i].margin) == (was[i].start, was[i].margin)
  }

  station.expect_within_limit(now, now[index])
  true
}

test "a swap is the plain model's, meets the bulletin, keeps to the limit and edits no other row" {
  set_time_limit(120s)
  var made = 0
  for seed in 0..3000 {
    (rows, station) = day_of_songs(u64(seed))
    for index, row in rows {
      if row.role is :bulletin(_) and check_swap(rows, index, station) { made += 1 }
    }
  }

  expect made >= 100  // Otherwise these days would show little.
}
