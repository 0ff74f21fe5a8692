// A day's running order, and the only ways to change it.
part proofs/order

import json { Json }
import ./library { Song }
import ./row { Actual, Row }
import ./seconds { ClockTime, Length }
import ./timing { Slot, end_of }

pub type Order { pub readonly sign_on: ClockTime, pub readonly rows: List<Row> }
  // **Bulletins are listed in the order of their times,** and no two share one.
  // allow(slow-guard): a day has some hundreds of rows.
  claim every j in 0..@rows.size {
    every i in 0..j {
      if @rows[i].role is :bulletin(first) and @rows[j].role is :bulletin(second) { first < second }
    }
  }
  // No change to the rows changes the sign-on.
  claim every method except [set_sign_on] { @sign_on == old @sign_on }

pub Order is Json { is_saved = true }

pub spec fn fixed_times(rows: [Row]) -> [ClockTime] { rows.filter_map(row => row.fixed_time()) }

pub spec fn without_actual(row: Row) -> Row { Row { ..row, actual: none } }

pub fn Order.new(sign_on: ClockTime) -> Order { Order { sign_on, rows: [] } }

// The pattern for another day: the same sign-on and bulletins, none of which has gone out.
pub fn Order.bulletins_only(self) -> Order {
  claim result.sign_on == @sign_on
  claim result.rows == @rows.filter(row => row.is_bulletin()).map(row => without_actual(row))

  var pattern = copy self
  for index in reverse 0..@rows.size {
    invariant pattern.rows
      == @rows[..index]
        + @rows[index..].filter(row => row.is_bulletin()).map(row => without_actual(row))

    if @rows[index].is_bulletin() {
      pattern.rows[index].actual = none
    } else {
      pattern.remove(index)
    }
  }

  pattern
}

// The gap before a row if this is positive, and the overrun into it if it's negative.
pub spec fn Order.margin_before(self, index: Int) -> Int {
  if index < 0 or index >= @rows.size { return 0 }
  :bulletin(time) = @rows[index].role else return 0
  timing.true_margin(@sign_on, @rows, index, time)
}

// When the rows above `index` are over. So row i is on the air until `over_at(i + 1)`.
pub spec fn Order.over_at(self, index: Int) -> Int { timing.ready_at(@sign_on, @rows, index) }

pub spec fn Order.start_of(self, index: Int) -> Int {
  if @rows.get(index)?.role is some(:bulletin(time)) { time } else { @over_at(index) }
}

pub fn Order.slots(self) -> List<Slot> {
  // Every claim on `time_rows` holds for these slots.
  claim result == timing.time_rows(@sign_on, @rows)

  // **The margin that the screen and the log are given is exact,** and only a bulletin has one.
  claim result.size == @rows.size
  claim every i in 0..@rows.size { result[i].margin() == @margin_before(i) }

  claim every i in 0..@rows.size {
    result[i].start == @start_of(i) and result[i].end() == @over_at(i + 1)
  }

  timing.time_rows(@sign_on, @rows)
}

// Returns the first of the unbroken run of items that ends just above `end`.
pub fn Order.block_start(self, end: Size) -> Size {
  require end <= @rows.size

  claim result <= end and every i in result..end { not @rows[i].is_bulletin() }
  claim result == 0 or @rows[result - 1].is_bulletin()

  if @rows[..end].find_last_where(row => row.is_bulletin()) is some(above) { above + 1 } else { 0 }
}

// **A row has gone out once it or any row below it has an actual duration,** entered or assumed.
pub spec fn Order.has_gone_out(self, index: Int) -> Bool {
  index >= 0 and any later in index..@rows.size { @rows[later].actual is not none }
}

// **An item is on air if it's directly below the last row that has an actual duration.**
pub spec fn Order.is_on_air(self, index: Int) -> Bool {
  0 < index < @rows.size
    and @rows[index].role is :item(_)
    and @rows[index - 1].actual is not none
    and not @has_gone_out(index)
}

// **Each row that has gone out is as it was,** and so is any gap or overrun before it.
pub spec fn keeps_the_past(was: Order, now: Order) -> Bool {
  every i in 0..was.rows.size {
    if was.has_gone_out(i) {
      i < now.rows.size
        and now.rows[i] == was.rows[i]
        and now.margin_before(i) == was.margin_before(i)
    }
  }
}

// How many rows have gone out. Claims use `has_gone_out`, and all code goes through this.
pub fn Order.gone_out_count(self) -> Size {
  claim result <= @rows.size and every i in result..@rows.size { @rows[i].actual is none }
  claim result == 0 or @rows[result - 1].actual is not none

  if @rows.find_last_where(row => row.actual is not none) is some(last) { last + 1 } else { 0 }
}

// Whether the gap or the overrun before this bulletin is past, so that it's too late to mend.
pub fn Order.is_past(self, bulletin: Size) -> Bool {
  claim result == @has_gone_out(bulletin)

  bulletin < @gone_out_count()
}

// Returns the first of the items just above `end` that have yet to begin, or `end` if there's none.
pub fn Order.first_to_come(self, end: Size) -> Size {
  require end <= @rows.size

  claim result <= end and every i in 0..end {
    (i >= result)
      == (timing.are_items(@rows, i, end) and not @has_gone_out(i) and not @is_on_air(i))
  }

  gone_out = @gone_out_count()
  below_on_air = if gone_out == 0 { 0 } else { gone_out + 1 }
  max(@block_start(end), min(below_on_air, end))
}

pub fn Order.set_sign_on(edit self, time: ClockTime) {
  claim @sign_on == time and @rows == old @rows

  @sign_on = time
}

pub fn Order.add_item(edit self, index: Size, take item: Row) {
  require index <= @rows.size, not item.is_bulletin()

  claim fixed_times(@rows) == fixed_times(old @rows)
  claim @rows == (old @rows)[..index] + [old item] + (old @rows)[index..]

  @rows.insert(index, item)
}

// Puts the songs just before a bulletin, as optional items.
pub fn Order.add_songs(edit self, bulletin: Size, songs: [Song]) {
  require bulletin < @rows.size, @rows[bulletin].is_bulletin()

  claim fixed_times(@rows) == fixed_times(old @rows)
  claim @rows
    == (old @rows)[..bulletin] + songs.map(song => song.to_row()) + (old @rows)[bulletin..]
  claim end_of(@sign_on, @rows, bulletin + songs.size, :in_full)
    == end_of(@sign_on, old @rows, bulletin, :in_full) + songs.sum(song => song.length)
  claim end_of(@sign_on, @rows, bulletin + songs.size, :overlapped)
    == end_of(@sign_on, old @rows, bulletin, :overlapped)
      + songs.sum(song => song.length - song.fade)

  spec (sign_on, rows) = (@sign_on, @rows)
  for offset, song in songs {
    invariant @rows
      == rows[..bulletin] + songs[..offset].map(added => added.to_row()) + rows[bulletin..]

    // Each song adds its length to the time in full, and that less its fade to the shortest time.
    invariant end_of(sign_on, @rows, bulletin + offset, :in_full)
      == end_of(sign_on, rows, bulletin, :in_full) + songs[..offset].sum(added => added.length)
    invariant end_of(sign_on, @rows, bulletin + offset, :overlapped)
      == end_of(sign_on, rows, bulletin, :overlapped)
        + songs[..offset].sum(added => added.length - added.fade)

    index = bulletin + offset
    spec fewer = @rows
    @add_item(index, song.to_row())
    proof timing.one_item_fewer(sign_on, @rows, fewer, index, index + 1)
  }
}

pub data TimeTaken { time: ClockTime }

// Puts a bulletin below the rows that start before it, and returns its index.
pub fn Order.add_bulletin(edit self, take bulletin: Row) -> Size {
  require bulletin.is_bulletin()

  claim fails == any row in old @rows { row.role == (old bulletin).role }
  claim if succeeds {
    @rows == (old @rows)[..result] + [old bulletin] + (old @rows)[result..]
  } else {
    @rows == old @rows
  }

  time = bulletin.fixed_time() else panic("a bulletin has a time")
  if @rows.any(row => row.fixed_time() == time) { fail TimeTaken { time } }

  // After an overrun, start times aren't in order, so look only between its two neighbors.
  end = @rows.find_where(row => row.role is :bulletin(other) and other > time) else @rows.size
  first = @block_start(end)
  index = first + @slots()[first..end].count(slot => slot.start < time)
  @rows.insert(index, bulletin)
  index
}

pub fn Order.replace(edit self, index: Size, take row: Row) {
  require index < @rows.size, row.fixed_time() == @rows[index].fixed_time()

  claim fixed_times(@rows) == fixed_times(old @rows)
  claim @rows == (old @rows).with_item_at(index, old row)

  @rows[index] = row
}

pub fn Order.remove(edit self, index: Size) {
  require index < @rows.size

  claim @rows == (old @rows)[..index] + (old @rows)[index + 1..]
  claim (old @rows)[index].is_bulletin() or fixed_times(@rows) == fixed_times(old @rows)

  @rows.remove(index)
}

// Swaps an item with the row next to it. If that's a bulletin, the item goes to its other side.
pub fn Order.move_item(edit self, from: Size, to: Size) {
  require from < @rows.size, to < @rows.size, (from - to).abs() == 1
  require not @rows[from].is_bulletin()

  claim fixed_times(@rows) == fixed_times(old @rows)
  claim @rows == (old @rows).with_item_at(from, (old @rows)[to]).with_item_at(to, (old @rows)[from])

  @rows.swap(from, to)
}

// Records how long a row ran. The rows above it, back to the last bulletin, have then gone out.
// Those with no duration yet are fixed as they were timed, so that none of their starts changes.
pub fn Order.set_actual(edit self, index: Size, length: Length) {
  require index < @rows.size

  claim @rows.size == old @rows.size
  claim every i in 0..@rows.size { @rows[i].role == (old @rows)[i].role }

  // **Only actual durations change,** and no other row's is overwritten.
  claim every i in 0..@rows.size { without_actual(@rows[i]) == without_actual((old @rows)[i]) }
  claim every i in 0..@rows.size {
    was = (old @rows)[i].actual
    if i == index {
      @rows[i].actual == Actual { length, is_assumed: false }
    } else if was is none and timing.are_items(old @rows, i + 1, index + 1) {
      @rows[i].actual == Actual { length: (old self).slots()[i].air_time, is_assumed: true }
    } else {
      @rows[i].actual == was
    }
  }

  slots = @slots()
  first = @rows[..index + 1].find_last_where(row => row.is_bulletin()) else 0
  for i in first..index {
    if @rows[i].actual is none {
      @rows[i].actual = Actual { length: slots[i].air_time, is_assumed: true }
    }
  }

  @rows[index].actual = Actual { length }
}

// Whether blanking the duration of the row at `blanked` leaves row i without one.
spec fn is_cleared(rows: [Row], blanked: Int, i: Int) -> Bool {
  i == blanked
    or (0 <= i < blanked
      and timing.are_items(rows, i + 1, blanked + 1)
      and rows[blanked].actual is not none
      and not timing.later_item_has_actual(rows, blanked)
      and every above in i..blanked { rows[above].actual?.is_assumed != false })
}

pub fn Order.clear_actual(edit self, index: Size) {
  require index < @rows.size

  // **The assumed durations that rested on this one go with it,** and nothing else changes.
  claim @rows.size == old @rows.size
  claim every i in 0..@rows.size {
    was = (old @rows)[i]
    @rows[i] == if is_cleared(old @rows, index, i) { without_actual(was) } else { was }
  }

  // **No other duration that the presenter entered is lost.**
  claim every i in 0..@rows.size {
    was = (old @rows)[i].actual
    if i != index and was is some(actual) and not actual.is_assumed { @rows[i].actual == was }
  }

  first = if @is_last_timed_item(index) { @assumed_from(index) } else { index }
  for i in first..(index + 1) { @rows[i].actual = none }
}

// Whether this is an item with a duration, and no later one before the next bulletin has one.
fn Order.is_last_timed_item(self, index: Size) -> Bool {
  if @rows[index].is_bulletin() or @rows[index].actual is none { return false }
  next = @rows[index + 1..].first_where(row => row.is_bulletin() or row.actual is not none)
  next?.is_bulletin() else true
}

// Goes up from `index` as far as the bulletin above, but stops just below an entered duration.
fn Order.assumed_from(self, index: Size) -> Size {
  for i, row in reverse @rows[..index] {
    if row.actual is some(actual) and not actual.is_assumed { return i + 1 }
    if row.is_bulletin() { return i }
  }

  0
}
