// Why items that are put in a gap change the timing of no other row. Those above have no need of
// their overlaps, before or after, and those below are timed from the bulletin.
part of timing

// `more` is `rows` with `count` optional items that have yet to go out, just before the bulletin.
pub spec fn has_more_items(rows: [Row], more: [Row], bulletin: Int, count: Int) -> Bool {
  0 <= bulletin < rows.size
    and count >= 0
    and more.size == rows.size + count
    and rows[bulletin].is_bulletin()
    and (every i in 0..bulletin { more[i] == rows[i] })
    and (every i in bulletin..(bulletin + count) {
      more[i].role is :item(:optional) and more[i].actual is none
    })
    and every i in bulletin..rows.size { more[i + count] == rows[i] }
}

proof fn later_actual_above(rows: [Row], more: [Row], bulletin: Int, count: Int, i: Int) {
  require has_more_items(rows, more, bulletin, count), 0 <= i < bulletin
  decreases bulletin - i

  claim later_item_has_actual(more, i) == later_item_has_actual(rows, i)

  if i + 1 < bulletin { later_actual_above(rows, more, bulletin, count, i + 1) }
}

proof fn ends_above(sign_on: Int, rows: [Row], more: [Row], bulletin: Int, count: Int, i: Int) {
  require has_more_items(rows, more, bulletin, count), 0 <= i <= bulletin
  decreases i

  claim every pace: Pace {
    end_of(sign_on, more, i, pace) == end_of(sign_on, rows, i, pace)
  }

  if i > 0 {
    ends_above(sign_on, rows, more, bulletin, count, i - 1)
    later_actual_above(rows, more, bulletin, count, i - 1)
  }
}

proof fn chance_in_items(sign_on: Int, rows: [Row], i: Int, bulletin: Int, time: Int) {
  require are_items(rows, i, bulletin), bulletin < rows.size
  require rows[bulletin].role is :bulletin(fixed) and fixed == time
  require every item in i..bulletin { not rows[item].is_essential() }
  decreases bulletin - i

  claim last_chance(rows, i, :sparing) == last_chance(rows, i, :overlapped)
  claim last_chance(rows, i, :overlapped) is some(latest)
    and latest
      == time - end_of(sign_on, rows, bulletin, :overlapped) + end_of(sign_on, rows, i, :overlapped)

  if i < bulletin { chance_in_items(sign_on, rows, i + 1, bulletin, time) }
}

// Whether the rows above row i can be played in full.
spec fn has_room(sign_on: Int, rows: [Row], i: Int) -> Bool {
  last_chance(rows, i, :sparing) is some(latest) and latest >= end_of(sign_on, rows, i, :in_full)
}

proof fn chance_above(sign_on: Int, rows: [Row], more: [Row], bulletin: Int, count: Int, i: Int) {
  require has_more_items(rows, more, bulletin, count), 0 <= i <= bulletin
  require has_room(sign_on, rows, bulletin), has_room(sign_on, more, bulletin)
  decreases bulletin - i

  claim (every pace: Pace { last_chance(more, i, pace) == last_chance(rows, i, pace) })
    or (has_room(sign_on, rows, i) and has_room(sign_on, more, i))

  if i < bulletin {
    chance_above(sign_on, rows, more, bulletin, count, i + 1)
    later_actual_above(rows, more, bulletin, count, i)
  }
}

proof fn chance_below(rows: [Row], more: [Row], bulletin: Int, count: Int, i: Int) {
  require has_more_items(rows, more, bulletin, count), bulletin <= i <= rows.size
  decreases rows.size - i

  claim later_item_has_actual(more, i + count) == later_item_has_actual(rows, i)
  claim every pace: Pace {
    last_chance(more, i + count, pace) == last_chance(rows, i, pace)
  }

  if i < rows.size { chance_below(rows, more, bulletin, count, i + 1) }
}

proof fn ends_below(sign_on: Int, rows: [Row], more: [Row], bulletin: Int, count: Int, i: Int) {
  require has_more_items(rows, more, bulletin, count), bulletin < i <= rows.size
  decreases i

  claim every pace: Pace {
    end_of(sign_on, more, i + count, pace) == end_of(sign_on, rows, i, pace)
  }

  chance_below(rows, more, bulletin, count, i - 1)
  if i > bulletin + 1 { ends_below(sign_on, rows, more, bulletin, count, i - 1) }
}

// The last `require` says that the items fit the gap if their own overlaps are used.
pub proof fn others_are_kept(
  sign_on: Int,
  rows: [Row],
  more: [Row],
  bulletin: Int,
  count: Int,
  time: Int,
) {
  require has_more_items(rows, more, bulletin, count)
  require rows[bulletin].role is :bulletin(fixed) and fixed == time
  require end_of(sign_on, rows, bulletin, :in_full) <= time
  require end_of(sign_on, more, bulletin + count, :overlapped)
      - end_of(sign_on, rows, bulletin, :overlapped)
    <= time - end_of(sign_on, rows, bulletin, :in_full)

  // The new items all start inside the gap.
  claim every i in bulletin..(bulletin + count) {
    end_of(sign_on, rows, bulletin, :in_full) <= ready_at(sign_on, more, i) <= time
  }

  claim every i in 0..=bulletin { ready_at(sign_on, more, i) == ready_at(sign_on, rows, i) }
  claim every i in (bulletin + 1)..=rows.size {
    ready_at(sign_on, more, i + count) == ready_at(sign_on, rows, i)
  }

  chance_in_items(sign_on, more, bulletin, bulletin + count, time)
  ends_above(sign_on, rows, more, bulletin, count, bulletin)
  overlaps_never_delay(sign_on, rows, bulletin)
  prove every i in bulletin..(bulletin + count) {
    end_of(sign_on, rows, bulletin, :in_full) <= ready_at(sign_on, more, i) <= time
  } by {
    chance_in_items(sign_on, more, i, bulletin + count, time)
    ends_grow(sign_on, more, i, bulletin + count)
  }

  prove every i in 0..=bulletin { ready_at(sign_on, more, i) == ready_at(sign_on, rows, i) } by {
    chance_above(sign_on, rows, more, bulletin, count, i)
    ends_above(sign_on, rows, more, bulletin, count, i)
    sparing_is_sooner(rows, i)
  }

  prove every i in (bulletin + 1)..=rows.size {
    ready_at(sign_on, more, i + count) == ready_at(sign_on, rows, i)
  } by {
    ends_below(sign_on, rows, more, bulletin, count, i)
    chance_below(rows, more, bulletin, count, i)
  }
}

proof fn ends_grow(sign_on: Int, rows: [Row], first: Int, end: Int) {
  require are_items(rows, first, end)
  decreases end - first

  claim end_of(sign_on, rows, first, :overlapped) <= end_of(sign_on, rows, end, :overlapped)
  claim end_of(sign_on, rows, first, :in_full) <= end_of(sign_on, rows, end, :in_full)

  if first < end { ends_grow(sign_on, rows, first, end - 1) }
}
