// Chooses the items to cut when those before a bulletin overrun it, and removes them.
part proofs/cuts

import ./order { Order, fixed_times, keeps_the_past, past_is_kept }
import ./row { Importance, Row }
import ./seconds { Length }
import ./timing { end_of }

// An overrun is what's left with every overlap used, so a cut saves only the row's shortest time.
pub data Cut { index: Size, importance: Importance, saving: Length }

// **An essential item is never cut,** and nor is a bulletin, the item on air or a row that has gone
// out.
pub spec fn may_be_cut(order: Order, index: Int) -> Bool {
  0 <= index < order.rows.size
    and order.rows[index].role is :item(:optional | :normal)
    and not order.has_gone_out(index)
    and not order.is_on_air(index)
}

// Whether cutting this row is allowed, and would shorten the run of items before the bulletin.
spec fn would_help(order: Order, bulletin: Int, index: Int) -> Bool {
  may_be_cut(order, index)
    and timing.are_items(order.rows, index, bulletin)
    and index < bulletin
    and order.rows[index].shortest() > 0
}

pub spec fn saved_by(cuts: [Cut]) -> Int { cuts.sum(cut => cut.saving) }

// **Each cut is a different row before this bulletin,** and saves what it says that it does.
pub spec fn are_sound(cuts: [Cut], order: Order, bulletin: Int) -> Bool {
  (every cut in cuts {
    would_help(order, bulletin, cut.index) and cut.saving == order.rows[cut.index].shortest()
  })
    and every j in 0..cuts.size {
      every i in 0..j { cuts[i].index < cuts[j].index }
    }
}

// **The cuts cover the overrun with none to spare,** or else they're all that would help.
pub spec fn are_just_enough(cuts: [Cut], order: Order, bulletin: Int, overrun: Int) -> Bool {
  if saved_by(cuts) >= overrun {
    every cut in cuts { saved_by(cuts) - cut.saving < overrun }
  } else {
    every index in 0..bulletin {
      if would_help(order, bulletin, index) {
        any cut in cuts { cut.index == index }
      }
    }
  }
}

// The rows from `first` on that no cut names, in their order.
pub spec fn spared(rows: [Row], cuts: [Cut], first: Int) -> [Row] {
  decreases rows.size - first

  claim if cuts.size == 0 and 0 <= first <= rows.size { result == rows[first..] }

  if first < 0 or first >= rows.size { return [] }
  rest = spared(rows, cuts, first + 1)
  if any cut in cuts { cut.index == first } { rest } else { [rows[first]] + rest }
}

pub spec fn must_stay(row: Row) -> Bool {
  row.role is :bulletin(_) | :item(:essential) or row.actual is not none
}

pub fn choose(order: Order, bulletin: Size, overrun: Size) -> List<Cut> {
  require bulletin < order.rows.size

  claim are_sound(result, order, bulletin)
  claim are_just_enough(result, order, bulletin, overrun)

  // Start with everything cut, and spare what there's room for: important first, and then long.
  candidates = possible_cuts(order, bulletin).sorted_by(cut => (-Int(cut.importance), -cut.saving))
  var room = candidates.sum(cut => cut.saving) - overrun, cuts = List<Cut>()
  for at, cut in candidates {
    invariant room == saved_by(cuts) + saved_by(candidates[at..]) - overrun
    invariant every chosen in cuts { chosen.saving > room }
    invariant room >= 0 or cuts == candidates[..at]
    invariant every chosen in cuts { candidates[..at].has(chosen) }
    invariant every j in 0..cuts.size {
      every i in 0..j { cuts[i].index != cuts[j].index }
    }

    if cut.saving <= room { room -= cut.saving } else { cuts.push(cut) }
  }

  cuts.sorted_by(cut => cut.index)
}

fn possible_cuts(order: Order, bulletin: Size) -> List<Cut> {
  require bulletin < order.rows.size

  claim are_sound(result, order, bulletin)
  claim every index in 0..bulletin {
    if would_help(order, bulletin, index) {
      any cut in result { cut.index == index }
    }
  }

  var cuts = List<Cut>()
  for index in order.first_to_come(bulletin)..bulletin {
    row = order.rows[index]
    :item(importance) = row.role else panic("a block has only items")
    if importance is not :essential and row.shortest() > 0 {
      cuts.push(Cut { index, importance, saving: row.shortest() })
    }
  }

  cuts
}

pub fn remove(edit order: Order, bulletin: Size, cuts: [Cut]) {
  proved require order.margin_before(bulletin) < 0, are_sound(cuts, order, bulletin)

  claim order.sign_on == old order.sign_on
  claim fixed_times(order.rows) == fixed_times(old order.rows)
  claim order.rows == spared(old order.rows, cuts, 0)
  claim order.rows.filter(must_stay) == (old order.rows).filter(must_stay)
  claim keeps_the_past(old order, order) by { past_is_kept(old order, order) }

  // **The overrun shrinks by just what the cuts save.**
  claim max(-order.margin_before(bulletin - cuts.size), 0)
    == max(-(old order).margin_before(bulletin) - saved_by(cuts), 0)

  spec (sign_on, rows) = (order.sign_on, order.rows)
  proof all_spared(rows, cuts, 0, first_cut(cuts, 0, bulletin))
  proof all_spared(rows, cuts, bulletin, rows.size)
  for at, cut in reverse cuts {
    // The rows above `next` are untouched so far, and the bulletin has moved up to `end`.
    spec next = first_cut(cuts, at, bulletin)
    spec end = bulletin - (cuts.size - at)

    invariant order.rows == rows[..next] + spared(rows, cuts, next)
    invariant next <= end < order.rows.size and order.rows[end] == rows[bulletin]
    invariant order.rows.filter(must_stay) == rows.filter(must_stay)

    // Each cut so far has brought the end of the items forward by its saving.
    invariant end_of(sign_on, order.rows, end, :overlapped)
      == end_of(sign_on, rows, bulletin, :overlapped) - saved_by(cuts[at..])

    spec more = order.rows
    order.remove(cut.index)
    proof all_spared(rows, cuts, cut.index + 1, first_cut(cuts, at + 1, bulletin))
    spec was_at = bulletin - (cuts.size - at - 1)
    proof timing.one_item_fewer(sign_on, more, order.rows, cut.index, was_at)
  }

  proof timing.overlaps_never_delay(sign_on, order.rows, bulletin - cuts.size)
}
