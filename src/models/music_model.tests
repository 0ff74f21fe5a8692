// A plain way to plan a gap and to find a swap, written from README.md. It has to stay free of the
// code that it checks, so it has its own types, and its titles and artists differ only in case.
import ../row { Row }
import ./timing_model { Timed, timed }

pub data Listing { title: Text, artist: Text, length: Int, fade: Int }

pub fn Listing.row(self) -> Row {
  Row { title: @title, role: :item(:optional), length: @length, overlap: @fade }
}

pub data Station {
  library: List<Listing>,
  // Each is a title and a start.
  yesterday: List<(Text, Int)>,
  passed_over: List<Text>,
  rest: Int,
  plays_per_day: Int,
}

fn is_same(a: Str, b: Str) -> Bool { a.equals_no_case_ascii(b) }

fn Station.artist(self, title: Str) -> Text {
  @library.first_where(line => is_same(line.title, title))?.artist else ""
}

fn starts_of(day: [Timed], title: Str) -> List<Int> {
  day.filter(entry => is_same(entry.row.title, title)).map(entry => entry.start)
}

// How far each play of a title is from the gap, which is below zero for one that's inside it.
fn Station.distances(self, day: [Timed], title: Str, from: Int, to: Int) -> List<Int> {
  earlier = @yesterday.filter(play => is_same(play.0, title)).map(play => play.1)
  (starts_of(day, title) + earlier).map(start => max(from - start, start - to))
}

fn Station.in_turn(self, day: [Timed], from: Int, to: Int) -> List<Listing> {
  usable = @library.filter(line => {
    not @passed_over.any(title => is_same(title, line.title))
      and starts_of(day, line.title).size < @plays_per_day
      and @distances(day, line.title, from, to).all(distance => distance >= @rest)
  })

  usable.sorted_by(line => {
    nearest = @distances(day, line.title, from, to).min()
    (nearest is not none, -(nearest else 0))
  })
}

fn without(lines: [Listing], used: [Listing]) -> List<Listing> {
  lines.filter(line => not used.any(other => is_same(other.title, line.title)))
}

fn Station.run(self, lines: [Listing], above: [Row], gap: Int) -> List<Listing> {
  var run = List<Listing>()
  loop {
    fitting = without(lines, run).filter(line => run.sum(song => song.length) + line.length <= gap)
    rows = above + run.map(song => song.row())
    fresh = fitting.filter(line => {
      artist = @artist(line.title)
      artist.is_blank() or not rows.last_items(3).any(row => is_same(@artist(row.title), artist))
    })

    choices = fresh + fitting
    run.push(choices.first() else return run)
  }
}

// Returns every smallest set of songs that fills `rest`, in turn.
fn closings(lines: [Listing], rest: Int) -> List<List<Listing>> {
  var sets: List<List<Listing>> = [[]]
  for _ in 0..3 {
    sets = sets.flat_map(set => without(lines, set).map(line => set + [line]))
    filling =
      sets.filter(set => 0 <= set.sum(song => song.length) - rest <= set.sum(song => song.fade))
    if not filling.is_empty() { return filling }
  }

  []
}

// Returns each right plan for a gap. There are several only if it takes two or three closing songs.
pub fn Station.plans(self, rows: [Row], bulletin: Size) -> List<List<Listing>> {
  day = timed(rows)
  (gap, end) = (day[bulletin].margin, day[bulletin].start)
  lines = @in_turn(day, end - gap, end)
  run = @run(lines, rows[..bulletin], gap)
  if run.sum(song => song.length) == gap { return [run] }
  for dropped in 0..=run.size {
    kept = run[..run.size - dropped]
    sets = closings(without(lines, kept), gap - kept.sum(song => song.length))
    first = sets.first() else continue
    return if first.size == 1 { [kept + first] } else { sets.map(set => kept + set) }
  }

  [run]
}

// Returns the row to cut, and the one to put in its place.
pub fn Station.swap_for(self, rows: [Row], bulletin: Size) -> (Size, Row)? {
  day = timed(rows)
  (gap, end) = (day[bulletin].margin, day[bulletin].start)
  for_offer = Station { ..self, passed_over: [] }.in_turn(day, end - gap, end)
  if gap <= 0 or not closings(for_offer, gap).is_empty() { return none }
  for index, row in reverse rows[..bulletin] {
    if row.role is :bulletin(_) { break }
    if row.role is :item(:essential) or rows[index..].any(later => later.actual is not none) {
      continue
    }

    if index > 0 and rows[index - 1].actual is not none { continue }  // It's on air.
    if not @library.any(line => is_same(line.title, row.title)) { continue }
    for line in @in_turn(day, day[index].start, end) {
      spare = line.length - row.length - gap
      if not is_same(line.title, row.title) and 0 <= spare <= line.fade {
        return (index, line.row())
      }
    }
  }

  none
}

// Checks the limit on repeats against the time at which a song starts, now that it's in the day.
pub fn Station.expect_within_limit(self, day: [Timed], song: Timed) {
  expect starts_of(day, song.row.title).size <= @plays_per_day
  distances = @distances(day, song.row.title, song.start, song.start)
  expect distances.count(distance => distance < @rest) <= 1  // That one is its own.
}
