// Chooses the items to cut when those before a bulletin overrun it.
part proofs/cuts

import ./order { Order }
import ./row { Importance, Row }
import ./seconds { Length }
import ./timing

// An overrun is what's left with every overlap used, so a cut saves only the row's shortest time.
pub data Cut { index: Size, importance: Importance, saving: Length }

// **An essential item is never cut,** and nor is a bulletin, the item on air or a row that has gone
// out.
pub spec fn may_be_cut(order: Order, index: Int) -> Bool {
  0 <= index < order.rows.size
    and order.rows[index].role is :item(:optional | :normal)
    and not order.has_gone_out(index)
    and not order.is_on_air(index)
}

// Whether cutting this row is allowed, and would shorten the run of items before the bulletin.
spec fn would_help(order: Order, bulletin: Int, index: Int) -> Bool {
  may_be_cut(order, index)
    and timing.are_items(order.rows, index, bulletin)
    and index < bulletin
    and order.rows[index].shortest() > 0
}

pub spec fn saved_by(cuts: [Cut]) -> Int { cuts.sum(cut => cut.saving) }

// **Each cut is a different row before this bulletin,** and saves what it says that it does.
pub spec fn are_sound(cuts: [Cut], order: Order, bulletin: Int) -> Bool {
  (every cut in cuts {
    would_help(order, bulletin, cut.index) and cut.saving == order.rows[cut.index].shortest()
  })
    and every j in 0..cuts.size {
      every i in 0..j { cuts[i].index < cuts[j].index }
    }
}

// **The cuts cover the overrun with none to spare,** or else they're all that would help.
pub spec fn are_just_enough(cuts: [Cut], order: Order, bulletin: Int, overrun: Int) -> Bool {
  if saved_by(cuts) >= overrun {
    every cut in cuts { saved_by(cuts) - cut.saving < overrun }
  } else {
    every index in 0..bulletin {
      if would_help(order, bulletin, index) {
        any cut in cuts { cut.index == index }
      }
    }
  }
}

// The rows from `first` on that no cut names, in their order.
pub spec fn spared(rows: [Row], cuts: [Cut], first: Int) -> [Row] {
  decreases rows.size - first

  if first < 0 or first >= rows.size { return [] }
  rest = spared(rows, cuts, first + 1)
  if any cut in cuts { cut.index == first } { rest } else { [rows[first]] + rest }
}

pub fn choose(order: Order, bulletin: Size, overrun: Size) -> List<Cut> {
  require bulletin < order.rows.size

  claim are_sound(result, order, bulletin)
  claim are_just_enough(result, order, bulletin, overrun)

  // Start with everything cut, and spare what there's room for: important first, and then long.
  candidates = possible_cuts(order, bulletin).sorted_by(cut => (-Int(cut.importance), -cut.saving))
  var room = candidates.sum(cut => cut.saving) - overrun, cuts = List<Cut>()
  for at, cut in candidates {
    invariant room == saved_by(cuts) + saved_by(candidates[at..]) - overrun
    invariant every chosen in cuts { chosen.saving > room }
    invariant room >= 0 or cuts == candidates[..at]
    invariant every chosen in cuts { candidates[..at].has(chosen) }
    invariant every j in 0..cuts.size {
      every i in 0..j { cuts[i].index != cuts[j].index }
    }

    if cut.saving <= room { room -= cut.saving } else { cuts.push(cut) }
  }

  cuts.sorted_by(cut => cut.index)
}

fn possible_cuts(order: Order, bulletin: Size) -> List<Cut> {
  require bulletin < order.rows.size

  claim are_sound(result, order, bulletin)
  claim every index in 0..bulletin {
    if would_help(order, bulletin, index) {
      any cut in result { cut.index == index }
    }
  }

  var cuts = List<Cut>()
  for index in order.first_to_come(bulletin)..bulletin {
    row = order.rows[index]
    :item(importance) = row.role else panic("a block has only items")
    if importance is not :essential and row.shortest() > 0 {
      cuts.push(Cut { index, importance, saving: row.shortest() })
    }
  }

  cuts
}
