// Times the rows backward from each bulletin, and then forward from the sign-on and each bulletin.
//
// The backward pass finds how late each row could start if every overlap from there on were used.
// The forward pass plays each row in full, unless that would make the next one later than that.
import ./row { Row }
import ./seconds { ClockTime, Length }

// Where one row falls in the day.
pub data Slot {
  // When the row above it is over.
  ready: Int,
  start: Int,
  // The latest start that doesn't delay the next bulletin, or none if no bulletin follows.
  latest: Int?,
  air_time: Length,
}

pub fn Slot.end(self) -> Int { @start + @air_time }

// The gap before the row if this is positive, and the overrun into it if it's negative.
pub fn Slot.margin(self) -> Int {
  claim @ready + result == @start

  @start - @ready
}

pub fn time_rows(sign_on: ClockTime, rows: [Row]) -> List<Slot> {
  claim result.size == rows.size

  // **A bulletin starts at its fixed time,** and an item as soon as the row above it is over.
  claim every i in 0..rows.size {
    result[i].start == if rows[i].role is :bulletin(time) { time } else { result[i].ready }
  }

  claim every i in 0..rows.size {
    result[i].ready == if i == 0 { sign_on } else { result[i - 1].start + result[i - 1].air_time }
  }

  // **No row is stretched, or loses more than its permitted overlap.**
  claim every i in 0..rows.size {
    rows[i].shortest() <= result[i].air_time <= rows[i].longest()
  }

  // **Nothing is faded in hindsight,** once a later item before the same bulletin has gone out.
  claim every later in 0..rows.size {
    every i in 0..later {
      if rows[later].actual is not none and are_items(rows, i, later + 1) {
        result[i].air_time == rows[i].longest()
      }
    }
  }

  // **The latest start is the last second from which the next bulletin can be met.**
  claim every i in 0..rows.size { result[i].latest == last_chance(rows, i) }

  // **Gaps and overruns are exact.**
  claim every i in 0..rows.size {
    if rows[i].role is :bulletin(time) {
      result[i].start - result[i].ready == true_margin(sign_on, rows, i, time)
    }
  }

  // **An item that starts by its latest time never leads to an overrun,** and a later one does.
  claim every next in 0..rows.size {
    every i in 0..next {
      if rows[next].is_bulletin() and are_items(rows, i, next) {
        result[i].latest is some(latest)
          and (result[i].start <= latest) == (result[next].ready <= result[next].start)
      }
    }
  }

  latest = latest_starts(rows)
  var slots = List<Slot>(), ready: Int = sign_on
  for i, row in rows {
    // Each row is ready as near to its latest start as the overlaps above it allow.
    invariant end_of(sign_on, rows, i, true) <= ready <= end_of(sign_on, rows, i, false)
    invariant if latest[i] is some(time) {
      time - ready == true_margin(sign_on, rows, i, time)
    } else {
      ready == end_of(sign_on, rows, i, false)
    }

    invariant every above in 0..i {
      if latest[i] is some(time) and are_items(rows, above, i) {
        slots[above].latest is some(own) and (slots[above].start <= own) == (ready <= time)
      }
    }

    invariant every next in 0..i {
      every above in 0..next {
        if rows[next].is_bulletin() and are_items(rows, above, next) {
          slots[above].latest is some(own)
            and (slots[above].start <= own) == (slots[next].ready <= slots[next].start)
        }
      }
    }

    start: Int = row.fixed_time() else ready
    slot = Slot { ready, start, latest: latest[i], air_time: air_time(row, start, latest[i + 1]) }
    slots.push(slot)
    ready = slot.end()
  }

  slots
}

// Returns the latest start of each row, and then a none for the end of the order.
fn latest_starts(rows: [Row]) -> List<Int?> {
  claim result.size == rows.size + 1
  claim every i in 0..=rows.size { result[i] == last_chance(rows, i) }

  var latest: List<Int?> = List.filled(rows.size + 1, none)
  for i in reverse 0..rows.size {
    if rows[i].role is :bulletin(time) {
      latest[i] = time
    } else if latest[i + 1] is some(next) {
      latest[i] = next - rows[i].shortest()
    }
  }

  latest
}

// Uses only as much of a row's overlap as it takes to end by the deadline.
fn air_time(row: Row, start: Int, deadline: Int?) -> Length {
  end = deadline else return row.longest()
  (end - start).clamp(row.shortest(), row.longest())
}

// Whether the rows from `first` to just above `end` exist, and have no bulletin among them.
pub spec fn are_items(rows: [Row], first: Int, end: Int) -> Bool {
  0 <= first <= end <= rows.size and every i in first..end { rows[i].role is :item(_) }
}

// The time of the first bulletin from row i on, less the shortest that the rows before it can run.
spec fn last_chance(rows: [Row], i: Int) -> Int? {
  if i < 0 or i >= rows.size { return none }
  if rows[i].role is :bulletin(time) { return time }
  (try last_chance(rows, i + 1)) - rows[i].shortest()
}

// When the first `count` rows would be over, if every overlap were used, or if none were.
pub spec fn end_of(sign_on: Int, rows: [Row], count: Int, is_overlapped: Bool) -> Int {
  if count <= 0 or count > rows.size { return sign_on }
  last = rows[count - 1]
  start = if last.role is :bulletin(time) {
    time
  } else {
    end_of(sign_on, rows, count - 1, is_overlapped)
  }

  start + if is_overlapped { last.shortest() } else { last.longest() }
}

// A gap is the silence that's left with everything played in full, and an overrun is the excess
// that's left with every overlap used. Between the two, the bulletin is met to the second.
pub spec fn true_margin(sign_on: Int, rows: [Row], bulletin: Int, time: Int) -> Int {
  in_full = end_of(sign_on, rows, bulletin, false)
  overlapped = end_of(sign_on, rows, bulletin, true)
  if in_full < time { time - in_full } else if overlapped > time { time - overlapped } else { 0 }
}

pub proof fn overlaps_never_delay(sign_on: Int, rows: [Row], count: Int) {
  claim end_of(sign_on, rows, count, true) <= end_of(sign_on, rows, count, false)
}

proof fn later_rows_are_ignored(sign_on: Int, a: [Row], b: [Row], count: Int, is_overlapped: Bool) {
  require 0 <= count <= min(a.size, b.size), every i in 0..count { a[i] == b[i] }

  claim end_of(sign_on, a, count, is_overlapped) == end_of(sign_on, b, count, is_overlapped)

  if count > 0 {
    later_rows_are_ignored(sign_on, a, b, count - 1, is_overlapped)
  }
}

// Without one of the items above `end`, they're over sooner by just its running time.
pub proof fn one_item_fewer(sign_on: Int, rows: [Row], fewer: [Row], index: Int, end: Int) {
  require index < end, are_items(rows, index, end), fewer == rows[..index] + rows[index + 1..]

  claim end_of(sign_on, fewer, end - 1, true)
    == end_of(sign_on, rows, end, true) - rows[index].shortest()
  claim end_of(sign_on, fewer, end - 1, false)
    == end_of(sign_on, rows, end, false) - rows[index].longest()

  if end == index + 1 {
    // Both ways of timing see the same rows above the item.
    later_rows_are_ignored(sign_on, rows, fewer, index, true)
    later_rows_are_ignored(sign_on, rows, fewer, index, false)
  } else {
    one_item_fewer(sign_on, rows, fewer, index, end - 1)
  }
}
