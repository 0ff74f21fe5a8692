// Compares plans and swaps with a plain model that's written from README.md. It has to stay free of
// the code that it checks, so it has its own types, and its titles and artists differ only in case.
import random
import ./advice { advise }
import ./app { App }
import ./library { Library }
import ./models/timing_model { Sketches, Small, Timed, rows_of, timed }
import ./row { Importance, Row }
import ./helpers/samples { order_of }
import ./swaps

data Listing { title: Text, artist: Text, length: Int, fade: Int }

fn Listing.row(self) -> Row {
  Row { title: @title, role: :item(:optional), length: @length, overlap: @fade }
}

data Station {
  library: List<Listing>,
  // Each is a title and a start.
  yesterday: List<(Text, Int)>,
  passed_over: List<Text>,
  rest: Int,
  plays_per_day: Int,
}

fn is_same(a: Str, b: Str) -> Bool { a.equals_no_case_ascii(b) }

fn Station.artist(self, title: Str) -> Text {
  @library.first_where(line => is_same(line.title, title))?.artist else ""
}

fn starts_of(day: [Timed], title: Str) -> List<Int> {
  day.filter(entry => is_same(entry.row.title, title)).map(entry => entry.start)
}

// How far each play of a title is from the gap, which is below zero for one that's inside it.
fn Station.distances(self, day: [Timed], title: Str, from: Int, to: Int) -> List<Int> {
  earlier = @yesterday.filter(play => is_same(play.0, title)).map(play => play.1)
  (starts_of(day, title) + earlier).map(start => max(from - start, start - to))
}

fn Station.in_turn(self, day: [Timed], from: Int, to: Int) -> List<Listing> {
  usable = @library.filter(line => {
    not @passed_over.any(title => is_same(title, line.title))
      and starts_of(day, line.title).size < @plays_per_day
      and @distances(day, line.title, from, to).all(distance => distance >= @rest)
  })

  usable.sorted_by(line => {
    nearest = @distances(day, line.title, from, to).min()
    (nearest is not none, -(nearest else 0))
  })
}

fn without(lines: [Listing], used: [Listing]) -> List<Listing> {
  lines.filter(line => not used.any(other => is_same(other.title, line.title)))
}

fn Station.run(self, lines: [Listing], above: [Row], gap: Int) -> List<Listing> {
  var run = List<Listing>()
  loop {
    fitting = without(lines, run).filter(line => run.sum(song => song.length) + line.length <= gap)
    rows = above + run.map(song => song.row())
    fresh = fitting.filter(line => {
      artist = @artist(line.title)
      artist.is_blank() or not rows.last_items(3).any(row => is_same(@artist(row.title), artist))
    })

    choices = fresh + fitting
    run.push(choices.first() else return run)
  }
}

// Returns every smallest set of songs that fills `rest`, in turn.
fn closings(lines: [Listing], rest: Int) -> List<List<Listing>> {
  var sets: List<List<Listing>> = [[]]
  for _ in 0..3 {
    sets = sets.flat_map(set => without(lines, set).map(line => set + [line]))
    filling =
      sets.filter(set => 0 <= set.sum(song => song.length) - rest <= set.sum(song => song.fade))
    if not filling.is_empty() { return filling }
  }

  []
}

// Returns each right plan for a gap. There are several only if it takes two or three closing songs.
fn Station.plans(self, rows: [Row], bulletin: Size) -> List<List<Listing>> {
  day = timed(rows)
  (gap, end) = (day[bulletin].margin, day[bulletin].start)
  lines = @in_turn(day, end - gap, end)
  run = @run(lines, rows[..bulletin], gap)
  if run.sum(song => song.length) == gap { return [run] }
  for dropped in 0..=run.size {
    kept = run[..run.size - dropped]
    sets = closings(without(lines, kept), gap - kept.sum(song => song.length))
    first = sets.first() else continue
    return if first.size == 1 { [kept + first] } else { sets.map(set => kept + set) }
  }

  [run]
}

data Drawn {
  // Each is a title's number, an artist's, the time that the song needs, and its fade.
  songs: List<(Small, Small, Small, Small)>,
  // Each is a title's number, and how long before midnight it was played.
  yesterday: List<(Small, Small)>,
  passed_over: Small?,
  has_rest: Bool,
  plays_per_day: Small,
} where songs.size <= 9 and yesterday.size <= 4

// Most songs have the title of a row of the day, in another case.
fn Drawn.station(self) -> Station {
  Station {
    library: List.filled_by(@songs.size, index => {
      (title, artist, kept, fade) = @songs[index]
      Listing {
        title: "ROW{index + title}",
        artist: ["Mele", "MELE", "Sina", ""][artist % 4],
        length: 2 + kept + fade / 4,
        fade: fade / 4,
      }
    }),
    yesterday: @yesterday.map(((title, ago)) => ("row{title}", -12 * ago)),
    passed_over: if @passed_over is some(title) { ["row{title}"] } else { [] },
    rest: if @has_rest { 60 } else { 0 },
    plays_per_day: 1 + @plays_per_day % 3,
  }
}

fn Station.music(self) -> Music {
  plays = @yesterday.map(((title, time)) => Play { key: title_key(title), time })
  lines = @library.map(line => "{line.title},{line.artist},{line.length},{line.fade}\n")
  Library { songs, artists } = library.parse("title,artist,length,fade\n" + lines.join(""))
  Music {
    songs,
    artists,
    limit: Limit { rest_minutes: u32(@rest / 60), plays_per_day: @plays_per_day },
    other_days: plays,
    turn_days: plays,
  }
}

fn Station.declined(self) -> Set<Text> { Set.of(@passed_over.map(title => title_key(title))) }

// The day ends with three gaps, so that songs can come round again.
fn day_of(sketches: [timing_model.Sketch], last: Small) -> List<Row> {
  rows_of(sketches + [:bulletin(6, 1, 0), :bulletin(9, 9, 0), :bulletin(last, 1, 0)])
}

test "every gap gets a plan that the plain model allows, and is counted" (
  sketches: Sketches,
  last: Small,
  drawn: Drawn,
) {
  set_time_limit(120s)
  (before, station) = (day_of(sketches, last), drawn.station())
  var order = order_of(before)
  tally = plan(edit order, 0, before.size, station.music(), station.declined())

  var rows = copy before, tried = 0, open = 0
  for index, entry in timed(before) {
    if entry.margin <= 0 or before[index..].any(row => row.actual is not none) { continue }
    bulletin = index + rows.size - before.size
    added = order.rows[bulletin..order.rows.find(entry.row) else panic("the bulletin has gone")]
    expect station.plans(rows, bulletin)
      .map(songs => songs.map(song => song.row()))
      .has(added.list())
    rows = rows[..bulletin] + added + rows[bulletin..]
    tried += 1
    if timed(rows)[bulletin + added.size].margin > 0 { open += 1 }
  }

  expect order.rows == rows
  expect (tally.songs_added, tally.gaps_tried, tally.gaps_open)
    == (rows.size - before.size, tried, open)
}

test "a planned day keeps to the limit, moves no row, and meets a bulletin that an offer could" (
  sketches: Sketches,
  last: Small,
  drawn: Drawn,
) {
  set_time_limit(120s)
  (rows, station) = (day_of(sketches, last), drawn.station())
  (unplanned, music, declined) = (order_of(rows), station.music(), station.declined())
  var order = copy unplanned
  _ = plan(edit order, 0, rows.size, music, declined)

  after = timed(order.rows)
  for song in after.filter(entry => not rows.has(entry.row)) {
    expect starts_of(after, song.row.title).size <= station.plays_per_day
    distances = station.distances(after, song.row.title, song.start, song.start)
    expect distances.count(distance => distance < station.rest) <= 1  // That one is its own.
  }

  for index, was in timed(rows) {
    now = after.first_where(entry => entry.row == was.row) else panic("a row has gone")
    expect (now.start, now.on_air) == (was.start, was.on_air)
    expect now.margin == was.margin or 0 <= now.margin < was.margin

    if advise(unplanned, index, music, declined) is :play(_) {
      var one_gap = copy unplanned
      added = plan(edit one_gap, index, index + 1, music, declined).songs_added
      expect timed(one_gap.rows)[index + added].margin == 0
    }
  }
}

// Returns the row to cut, and the one to put in its place.
fn Station.swap_for(self, rows: [Row], bulletin: Size) -> (Size, Row)? {
  day = timed(rows)
  (gap, end) = (day[bulletin].margin, day[bulletin].start)
  for_offer = Station { ..self, passed_over: [] }.in_turn(day, end - gap, end)
  if gap <= 0 or not closings(for_offer, gap).is_empty() { return none }
  for index, row in reverse rows[..bulletin] {
    if row.role is :bulletin(_) { break }
    if row.role is :item(:essential) or rows[index..].any(later => later.actual is not none) {
      continue
    }

    if index > 0 and rows[index - 1].actual is not none { continue }  // It's on air.
    if not @library.any(line => is_same(line.title, row.title)) { continue }
    for line in @in_turn(day, day[index].start, end) {
      spare = line.length - row.length - gap
      if not is_same(line.title, row.title) and 0 <= spare <= line.fade {
        return (index, line.row())
      }
    }
  }

  none
}

// Most rows are songs and most gaps are small, since a generated day seldom has a swap.
fn day_of_songs(seed: u64) -> (List<Row>, Station) {
  var rng = random.new(seed), sketches = List<timing_model.Sketch>()
  for _ in 0..9 {
    sketches.push(match rng.below(16) {
      0 => :aired(rng.below(10), rng.below(3), rng.below(10))
      1..=4 => :bulletin(rng.below(10), 1, 0)
      else => :item(rng.below(10), rng.below(3), Importance.all[rng.below(3)])
    })
  }

  drawn = Drawn {
    songs: List.filled_by(9, _ => (rng.below(10), rng.below(10), 4 + rng.below(6), rng.below(10))),
    yesterday: List.filled_by(4, _ => (rng.below(10), rng.below(10))),
    passed_over: rng.below(10),
    has_rest: rng.below(2) == 0,
    plays_per_day: rng.below(10),
  }

  (rows_of(sketches + [:bulletin(rng.below(10), 1, 0)]), drawn.station())
}

// Presses `s` at a bulletin, and returns whether that made a swap.
fn check_swap(rows: [Row], bulletin: Size, station: Station) -> Bool {
  (order, music) = (order_of(rows), station.music())
  var state = App.new(order)
  state.select(state.lines().find(:junction(bulletin)) else panic("each bulletin has a line"))

  // A new App has passed over no song, so `find` is compared separately for those.
  expected = Station { ..station, passed_over: [] }.swap_for(rows, bulletin)
  expect (state.advice(bulletin, music) is :swap(_)) == (expected is not none)
  state.accept_swap(music)
  (index, song) = expected else {
    expect state.order == order
    return false
  }

  expect state.order.rows == rows[..index] + [song] + rows[index + 1..]
  found = swaps.find(order, bulletin, music, station.declined())
  expect found.map(offered => (offered.index, offered.song.to_row()))
    == station.swap_for(rows, bulletin)

  (was, now) = (timed(rows), timed(state.order.rows))
  expect now[bulletin].margin == 0 and now[bulletin + 1..] == was[bulletin + 1..]
  for i in 0..=index {
    expect (now[i].start, now[i].margin) == (was[i].start, was[i].margin)
  }

  expect starts_of(now, song.title).size <= station.plays_per_day
  distances = station.distances(now, song.title, now[index].start, now[index].start)
  expect distances.count(distance => distance < station.rest) <= 1  // That one is its own.
  true
}

test "a swap is the plain model's, meets the bulletin, keeps to the limit and edits no other row" {
  set_time_limit(120s)
  var made = 0
  for seed in 0..3000 {
    (rows, station) = day_of_songs(u64(seed))
    for index, row in rows {
      if row.role is :bulletin(_) and check_swap(rows, index, station) { made += 1 }
    }
  }

  expect made >= 100  // Otherwise these days would show little.
}
