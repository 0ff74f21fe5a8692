// The state of the interface, and what the presenter can do to it. It knows nothing of the screen.
import ./order { Order }

// A line of the table. Each names a row of the order by its index.
pub type Line =
  | sign_on
  | row(Size)
  // The line above each bulletin, which shows the gap or the overrun.
  | junction(Size)

pub type App {
  pub readonly order: Order,
  // An index into `lines`.
  pub readonly cursor: Size = 0,
}

pub fn App.new(take order: Order) -> App { App { order } }

pub fn App.lines(self) -> List<Line> {
  var lines: List<Line> = [:sign_on]
  for index, row in @order.rows {
    if row.is_bulletin() { lines.push(:junction(index)) }
    lines.push(:row(index))
  }

  lines
}

pub fn App.select(edit self, cursor: Size) { @cursor = cursor }
