// Times the rows backward from each bulletin, and then forward from the sign-on and each bulletin.
//
// The backward pass finds how late each row could start if every overlap from there on were used.
// The forward pass plays an essential item in full, unless that would make the next row later than
// that. Any other item gives way sooner, so that the essential ones below it needn't.
part proofs/timing

import ./row { Row }
import ./seconds { ClockTime, Length }

// Where one row falls in the day.
pub data Slot {
  // When the row above it is over.
  ready: Int,
  start: Int,
  // The latest start that doesn't delay the next bulletin, or none if no bulletin follows.
  latest: Int?,
  air_time: Length,
}

pub fn Slot.end(self) -> Int { @start + @air_time }

// The gap before the row if this is positive, and the overrun into it if it's negative.
pub fn Slot.margin(self) -> Int {
  claim @ready + result == @start

  @start - @ready
}

// Which overlaps are used: none, all but the essential items', or all.
pub type Pace = in_full | sparing | overlapped

pub fn time_rows(sign_on: ClockTime, rows: [Row]) -> List<Slot> {
  claim result.size == rows.size

  // **A bulletin starts at its fixed time,** and an item as soon as the row above it is over.
  claim every i in 0..rows.size {
    result[i].start == if rows[i].role is :bulletin(time) { time } else { result[i].ready }
  }

  claim every i in 0..rows.size {
    result[i].ready == if i == 0 { sign_on } else { result[i - 1].start + result[i - 1].air_time }
  }

  // **No row is stretched, or loses more than its permitted overlap.**
  claim every i in 0..rows.size {
    rows[i].shortest() <= result[i].air_time <= rows[i].longest()
  }

  // **Nothing is faded in hindsight,** once a later item before the same bulletin has an actual
  // duration.
  claim every later in 0..rows.size {
    every i in 0..later {
      if rows[later].actual is not none and are_items(rows, i, later + 1) {
        result[i].air_time == rows[i].longest()
      }
    }
  }

  // **An essential item loses nothing while another kind of item before the same bulletin could.**
  claim every i in 0..rows.size {
    every other in 0..rows.size {
      if rows[i].role is :item(:essential)
          and rows[other].role is :item(:optional | :normal)
          and are_items(rows, min(i, other), max(i, other))
          and result[i].air_time < rows[i].longest() {
        result[other].air_time == shortest_at(rows, other)
      }
    }
  }

  // **The latest start is the last second from which the next bulletin can be met.**
  claim every i in 0..rows.size { result[i].latest == last_chance(rows, i, :overlapped) }

  // **Gaps and overruns are exact.**
  claim every i in 0..rows.size {
    if rows[i].role is :bulletin(time) {
      result[i].start - result[i].ready == true_margin(sign_on, rows, i, time)
    }
  }

  // **An item that starts by its latest time never leads to an overrun,** and a later one does.
  claim every next in 0..rows.size {
    every i in 0..next {
      if rows[next].is_bulletin() and are_items(rows, i, next) {
        result[i].latest is some(latest)
          and (result[i].start <= latest) == (result[next].ready <= result[next].start)
      }
    }
  }

  claim every i in 0..rows.size {
    result[i].ready == ready_at(sign_on, rows, i)
      and result[i].start + result[i].air_time == ready_at(sign_on, rows, i + 1)
  }

  shortest = shortest_times(rows)
  latest = latest_starts(rows, shortest, :overlapped)
  sparing = latest_starts(rows, shortest, :sparing)
  var slots = List<Slot>(), ready: Int = sign_on
  for i, row in rows {
    invariant ready == ready_at(sign_on, rows, i)

    // After an essential item has lost time, there's none to spare. After any other has kept some
    // of its overlap, the essential ones have all that they need.
    invariant every above in 0..i {
      if are_items(rows, above, i) {
        if rows[above].is_essential() {
          slots[above].air_time == rows[above].longest()
            or (latest[i] is some(time) and ready >= time)
        } else {
          slots[above].air_time == shortest[above]
            or not (sparing[i] is some(time) and ready > time)
        }
      }
    }

    invariant every above in 0..i {
      if latest[i] is some(time) and are_items(rows, above, i) {
        slots[above].latest is some(own) and (slots[above].start <= own) == (ready <= time)
      }
    }

    invariant every above in 0..i {
      slots[above].ready == ready_at(sign_on, rows, above)
        and slots[above].start + slots[above].air_time == ready_at(sign_on, rows, above + 1)
    }

    start: Int = row.fixed_time() else ready
    deadline = if row.is_essential() { latest[i + 1] } else { sparing[i + 1] }
    on_air = air_time(shortest[i], row.longest(), start, deadline)
    proof overlaps_never_delay(sign_on, rows, i)
    proof sparing_is_sooner(rows, i + 1)
    slot = Slot { ready, start, latest: latest[i], air_time: on_air }
    slots.push(slot)
    ready = slot.end()
  }

  slots
}

// Returns how short each row can still be. It's too late to use its overlap once a later item
// before the same bulletin has an actual duration.
fn shortest_times(rows: [Row]) -> List<Length> {
  claim result.size == rows.size
  claim every i in 0..rows.size { result[i] == shortest_at(rows, i) }

  var times: List<Length> = List.filled(rows.size, 0), is_too_late = false
  for i, row in reverse rows {
    invariant is_too_late == later_item_has_actual(rows, i - 1)

    times[i] = if is_too_late { row.longest() } else { row.shortest() }
    is_too_late = not row.is_bulletin() and (is_too_late or row.actual is not none)
  }

  times
}

// Returns the latest start of each row at this pace, and then a none for the end of the order.
fn latest_starts(rows: [Row], shortest: [Length], pace: Pace) -> List<Int?> {
  proved require shortest.size == rows.size
  proved require every i in 0..rows.size { shortest[i] == shortest_at(rows, i) }

  claim result.size == rows.size + 1
  claim every i in 0..=rows.size { result[i] == last_chance(rows, i, pace) }

  var latest: List<Int?> = List.filled(rows.size + 1, none)
  for i in reverse 0..rows.size {
    if rows[i].role is :bulletin(time) {
      latest[i] = time
    } else if latest[i + 1] is some(next) {
      is_faded = pace is :overlapped or (pace is :sparing and not rows[i].is_essential())
      latest[i] = next - if is_faded { shortest[i] } else { rows[i].longest() }
    }
  }

  latest
}

// Uses only as much of a row's overlap as it takes to end by the deadline.
fn air_time(shortest: Length, longest: Length, start: Int, deadline: Int?) -> Length {
  end = deadline else return longest
  (end - start).clamp(shortest, longest)
}

// Whether the rows from `first` to just above `end` exist, and have no bulletin among them.
pub spec fn are_items(rows: [Row], first: Int, end: Int) -> Bool {
  0 <= first <= end <= rows.size and every i in first..end { rows[i].role is :item(_) }
}

// Whether an item between row i and the next bulletin has an actual duration. This is narrower than
// `Order.has_gone_out`, which also counts row i itself, and every row to the end of the day.
pub spec fn later_item_has_actual(rows: [Row], i: Int) -> Bool {
  decreases rows.size - i

  claim result == any later in (i + 1)..rows.size {
    are_items(rows, i + 1, later + 1) and rows[later].actual is not none
  }

  next = rows.get(i + 1) else return false
  next.role is :item(_) and (next.actual is not none or later_item_has_actual(rows, i + 1))
}

spec fn shortest_at(rows: [Row], i: Int) -> Int {
  row = rows.get(i) else return 0
  if later_item_has_actual(rows, i) { row.longest() } else { row.shortest() }
}

spec fn time_at(rows: [Row], i: Int, pace: Pace) -> Int {
  row = rows.get(i) else return 0
  match pace {
    :in_full => row.longest()
    :sparing => if row.role is :item(:essential) { row.longest() } else { shortest_at(rows, i) }
    :overlapped => shortest_at(rows, i)
  }
}

// The time of the first bulletin from row i on, less what the rows before it take at this pace.
spec fn last_chance(rows: [Row], i: Int, pace: Pace) -> Int? {
  if i < 0 or i >= rows.size { return none }
  if rows[i].role is :bulletin(time) { return time }
  (try last_chance(rows, i + 1, pace)) - time_at(rows, i, pace)
}

// When the first `count` rows would be over at this pace.
pub spec fn end_of(sign_on: Int, rows: [Row], count: Int, pace: Pace) -> Int {
  if count <= 0 or count > rows.size { return sign_on }
  start = if rows[count - 1].role is :bulletin(time) {
    time
  } else {
    end_of(sign_on, rows, count - 1, pace)
  }

  start + time_at(rows, count - 1, pace)
}

// A gap is the silence that's left with everything played in full, and an overrun is the excess
// that's left with every overlap used. Between the two, the bulletin is met to the second.
pub spec fn true_margin(sign_on: Int, rows: [Row], bulletin: Int, time: Int) -> Int {
  in_full = end_of(sign_on, rows, bulletin, :in_full)
  overlapped = end_of(sign_on, rows, bulletin, :overlapped)
  if in_full < time { time - in_full } else if overlapped > time { time - overlapped } else { 0 }
}

// When the first `count` rows are over, with just the overlaps that the next bulletin needs. That's
// no sooner than at the sparing pace, unless even the essential items below can't make up the rest.
pub spec fn ready_at(sign_on: Int, rows: [Row], count: Int) -> Int {
  in_full = end_of(sign_on, rows, count, :in_full)
  latest = last_chance(rows, count, :overlapped) else return in_full
  sparing = last_chance(rows, count, :sparing) else return in_full
  wanted = max(min(in_full, sparing), end_of(sign_on, rows, count, :sparing))
  max(min(wanted, latest), end_of(sign_on, rows, count, :overlapped))
}
