// Chooses the items to cut when those before a bulletin overrun it.
import ./order { Order }
import ./row { Importance }
import ./seconds { Length }

// An overrun is what's left with every overlap used, so a cut saves only the row's shortest time.
pub data Cut { index: Size, importance: Importance, saving: Length }

// **An essential item is never cut,** and nor is a bulletin or a row that has gone out.
pub spec fn may_be_cut(order: Order, index: Int) -> Bool {
  0 <= index < order.rows.size
    and order.rows[index].role is :item(:optional | :normal)
    and order.rows[index].actual is none
}

// Returns cuts in the order of their rows. They don't cover the overrun only if no cuts could, and
// are then all that may go.
pub fn choose(order: Order, bulletin: Size, overrun: Size) -> List<Cut> {
  require bulletin < order.rows.size

  claim every cut in result { may_be_cut(order, cut.index) }

  // Start with everything cut, and spare what there's room for: important first, and then long.
  candidates = possible_cuts(order, bulletin).sorted_by(cut => (-Int(cut.importance), -cut.saving))
  var room = candidates.sum(cut => cut.saving) - overrun, cuts = List<Cut>()
  for cut in candidates {
    if cut.saving <= room { room -= cut.saving } else { cuts.push(cut) }
  }

  cuts.sorted_by(cut => cut.index)
}

fn possible_cuts(order: Order, bulletin: Size) -> List<Cut> {
  require bulletin < order.rows.size

  claim every cut in result { may_be_cut(order, cut.index) }

  var cuts = List<Cut>()
  for index in order.block_start(bulletin)..bulletin {
    row = order.rows[index]
    :item(importance) = row.role else panic("a block has only items")
    if importance is not :essential and row.actual is none and row.shortest() > 0 {
      cuts.push(Cut { index, importance, saving: row.shortest() })
    }
  }

  cuts
}
