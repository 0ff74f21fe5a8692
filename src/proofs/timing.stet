// Lemmas on the timing: first how the paces compare, then what a cut or a swap does, and then what
// filling a gap does.
part of timing

pub proof fn overlaps_never_delay(sign_on: Int, rows: [Row], count: Int) {
  claim end_of(sign_on, rows, count, :overlapped)
    <= end_of(sign_on, rows, count, :sparing)
    <= end_of(sign_on, rows, count, :in_full)
}

proof fn sparing_is_sooner(rows: [Row], i: Int) {
  decreases rows.size - i

  claim if last_chance(rows, i, :overlapped) is some(latest) {
    last_chance(rows, i, :sparing) is some(sparing) and sparing <= latest
  } else {
    last_chance(rows, i, :sparing) is none
  }

  if 0 <= i < rows.size { sparing_is_sooner(rows, i + 1) }
}

// Nothing below a bulletin has any bearing on when the rows above it are over.
pub proof fn same_above(sign_on: Int, rows: [Row], other: [Row], bulletin: Int, count: Int) {
  require 0 <= count <= bulletin < min(rows.size, other.size), rows[bulletin].is_bulletin()
  require every i in 0..=bulletin { rows[i] == other[i] }
  decreases count

  claim end_of(sign_on, rows, count, :overlapped) == end_of(sign_on, other, count, :overlapped)
  claim end_of(sign_on, rows, count, :in_full) == end_of(sign_on, other, count, :in_full)

  if count > 0 { same_above(sign_on, rows, other, bulletin, count - 1) }
}

// An item with no actual duration has no bearing on `later_item_has_actual` for any other row.
proof fn later_actual_without(rows: [Row], fewer: [Row], index: Int, i: Int) {
  require are_items(rows, index, index + 1), rows[index].actual is none
  require fewer == rows[..index] + rows[index + 1..], 0 <= i < fewer.size
  decreases fewer.size - i

  claim later_item_has_actual(fewer, i)
    == later_item_has_actual(rows, if i < index { i } else { i + 1 })

  if i + 1 < fewer.size { later_actual_without(rows, fewer, index, i + 1) }
}

// Without one of the items to come above `end`, they're over sooner by just its running time.
pub proof fn one_item_fewer(sign_on: Int, rows: [Row], fewer: [Row], index: Int, end: Int) {
  require index < end, are_items(rows, index, end), fewer == rows[..index] + rows[index + 1..]
  require rows[index].actual is none, not later_item_has_actual(rows, index)

  claim end_of(sign_on, fewer, end - 1, :overlapped)
    == end_of(sign_on, rows, end, :overlapped) - rows[index].shortest()
  claim end_of(sign_on, fewer, end - 1, :in_full)
    == end_of(sign_on, rows, end, :in_full) - rows[index].longest()

  if end == index + 1 {
    // The rows above the item are timed just as they were.
    prove every i in 0..index {
      later_item_has_actual(rows, i) == later_item_has_actual(fewer, i)
    }
  } else {
    later_actual_without(rows, fewer, index, end - 2)
    one_item_fewer(sign_on, rows, fewer, index, end - 1)
  }
}

// With another item in place of one above `end`, they're over later by the difference in length,
// and all of the new item's overlap can be used.
pub proof fn one_item_replaced(sign_on: Int, rows: [Row], now: [Row], index: Int, end: Int) {
  require index < end, are_items(rows, index, end), are_items(now, index, end)
  require now == rows.with_item_at(index, now[index]), not later_item_has_actual(now, index)

  claim end_of(sign_on, now, end, :in_full)
    == end_of(sign_on, rows, end, :in_full) - rows[index].longest() + now[index].longest()
  claim end_of(sign_on, now, end, :overlapped)
    <= end_of(sign_on, rows, end, :in_full) - rows[index].longest() + now[index].shortest()

  if end == index + 1 {
    prove end_of(sign_on, now, index, :in_full) == end_of(sign_on, rows, index, :in_full)
    overlaps_never_delay(sign_on, now, index)
  } else {
    one_item_replaced(sign_on, rows, now, index, end - 1)
  }
}

// The rest show why items that are put in a gap change the timing of no other row. Those above have
// no need of their overlaps, before or after, and those below are timed from the bulletin.

// `more` is `rows` with `count` optional items that have yet to go out, just before the bulletin.
pub spec fn has_more_items(rows: [Row], more: [Row], bulletin: Int, count: Int) -> Bool {
  0 <= bulletin < rows.size
    and count >= 0
    and more.size == rows.size + count
    and rows[bulletin].is_bulletin()
    and (every i in 0..bulletin { more[i] == rows[i] })
    and (every i in bulletin..(bulletin + count) {
      more[i].role is :item(:optional) and more[i].actual is none
    })
    and every i in bulletin..rows.size { more[i + count] == rows[i] }
}

proof fn later_actual_above(rows: [Row], more: [Row], bulletin: Int, count: Int, i: Int) {
  require has_more_items(rows, more, bulletin, count), 0 <= i < bulletin
  decreases bulletin - i

  claim later_item_has_actual(more, i) == later_item_has_actual(rows, i)

  if i + 1 < bulletin { later_actual_above(rows, more, bulletin, count, i + 1) }
}

proof fn ends_above(sign_on: Int, rows: [Row], more: [Row], bulletin: Int, count: Int, i: Int) {
  require has_more_items(rows, more, bulletin, count), 0 <= i <= bulletin
  decreases i

  claim every pace: Pace {
    end_of(sign_on, more, i, pace) == end_of(sign_on, rows, i, pace)
  }

  if i > 0 {
    ends_above(sign_on, rows, more, bulletin, count, i - 1)
    later_actual_above(rows, more, bulletin, count, i - 1)
  }
}

proof fn chance_in_items(sign_on: Int, rows: [Row], i: Int, bulletin: Int, time: Int) {
  require are_items(rows, i, bulletin), bulletin < rows.size
  require rows[bulletin].role is :bulletin(fixed) and fixed == time
  require every item in i..bulletin { not rows[item].is_essential() }
  decreases bulletin - i

  claim last_chance(rows, i, :sparing) == last_chance(rows, i, :overlapped)
  claim last_chance(rows, i, :overlapped) is some(latest)
    and latest
      == time - end_of(sign_on, rows, bulletin, :overlapped) + end_of(sign_on, rows, i, :overlapped)

  if i < bulletin { chance_in_items(sign_on, rows, i + 1, bulletin, time) }
}

// Whether the rows above row i can be played in full.
spec fn has_room(sign_on: Int, rows: [Row], i: Int) -> Bool {
  last_chance(rows, i, :sparing) is some(latest) and latest >= end_of(sign_on, rows, i, :in_full)
}

proof fn chance_above(sign_on: Int, rows: [Row], more: [Row], bulletin: Int, count: Int, i: Int) {
  require has_more_items(rows, more, bulletin, count), 0 <= i <= bulletin
  require has_room(sign_on, rows, bulletin), has_room(sign_on, more, bulletin)
  decreases bulletin - i

  claim (every pace: Pace { last_chance(more, i, pace) == last_chance(rows, i, pace) })
    or (has_room(sign_on, rows, i) and has_room(sign_on, more, i))

  if i < bulletin {
    chance_above(sign_on, rows, more, bulletin, count, i + 1)
    later_actual_above(rows, more, bulletin, count, i)
  }
}

proof fn chance_below(rows: [Row], more: [Row], bulletin: Int, count: Int, i: Int) {
  require has_more_items(rows, more, bulletin, count), bulletin <= i <= rows.size
  decreases rows.size - i

  claim later_item_has_actual(more, i + count) == later_item_has_actual(rows, i)
  claim every pace: Pace {
    last_chance(more, i + count, pace) == last_chance(rows, i, pace)
  }

  if i < rows.size { chance_below(rows, more, bulletin, count, i + 1) }
}

proof fn ends_below(sign_on: Int, rows: [Row], more: [Row], bulletin: Int, count: Int, i: Int) {
  require has_more_items(rows, more, bulletin, count), bulletin < i <= rows.size
  decreases i

  claim every pace: Pace {
    end_of(sign_on, more, i + count, pace) == end_of(sign_on, rows, i, pace)
  }

  chance_below(rows, more, bulletin, count, i - 1)
  if i > bulletin + 1 { ends_below(sign_on, rows, more, bulletin, count, i - 1) }
}

// The last `require` says that the items fit the gap if their own overlaps are used.
pub proof fn others_are_kept(
  sign_on: Int,
  rows: [Row],
  more: [Row],
  bulletin: Int,
  count: Int,
  time: Int,
) {
  require has_more_items(rows, more, bulletin, count)
  require rows[bulletin].role is :bulletin(fixed) and fixed == time
  require end_of(sign_on, rows, bulletin, :in_full) <= time
  require end_of(sign_on, more, bulletin + count, :overlapped)
      - end_of(sign_on, rows, bulletin, :overlapped)
    <= time - end_of(sign_on, rows, bulletin, :in_full)

  // The new items all start inside the gap.
  claim every i in bulletin..(bulletin + count) {
    end_of(sign_on, rows, bulletin, :in_full) <= ready_at(sign_on, more, i) <= time
  }

  claim every i in 0..=bulletin { ready_at(sign_on, more, i) == ready_at(sign_on, rows, i) }
  claim every i in (bulletin + 1)..=rows.size {
    ready_at(sign_on, more, i + count) == ready_at(sign_on, rows, i)
  }

  chance_in_items(sign_on, more, bulletin, bulletin + count, time)
  ends_above(sign_on, rows, more, bulletin, count, bulletin)
  overlaps_never_delay(sign_on, rows, bulletin)
  prove every i in bulletin..(bulletin + count) {
    end_of(sign_on, rows, bulletin, :in_full) <= ready_at(sign_on, more, i) <= time
  } by {
    chance_in_items(sign_on, more, i, bulletin + count, time)
    ends_grow(sign_on, more, i, bulletin + count)
  }

  prove every i in 0..=bulletin { ready_at(sign_on, more, i) == ready_at(sign_on, rows, i) } by {
    chance_above(sign_on, rows, more, bulletin, count, i)
    ends_above(sign_on, rows, more, bulletin, count, i)
    sparing_is_sooner(rows, i)
  }

  prove every i in (bulletin + 1)..=rows.size {
    ready_at(sign_on, more, i + count) == ready_at(sign_on, rows, i)
  } by {
    ends_below(sign_on, rows, more, bulletin, count, i)
    chance_below(rows, more, bulletin, count, i)
  }
}

proof fn ends_grow(sign_on: Int, rows: [Row], first: Int, end: Int) {
  require are_items(rows, first, end)
  decreases end - first

  claim end_of(sign_on, rows, first, :overlapped) <= end_of(sign_on, rows, end, :overlapped)
  claim end_of(sign_on, rows, first, :in_full) <= end_of(sign_on, rows, end, :in_full)

  if first < end { ends_grow(sign_on, rows, first, end - 1) }
}
