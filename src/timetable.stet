// Draws the table of rows, with a line for the gap or overrun above each bulletin.
import extra/term_ui as ui
import extra/tui { Style }
import ./app { App, Line }
import ./order { Order }
import ./row { Row }
import ./seconds { length_text, time_text }
import ./timing { Slot }

table Column | title: Str   | width: ui.Length | align: ui.Align {
  start      | "Start"      | :fit             | :left
  latest     | "Latest"     | :fit             | :left
  item       | "Item"       | :fill            | :left
  length     | "Length"     | :fit             | :right
  overlap    | "Overlap"    | :fit             | :right
  importance | "Importance" | :fit             | :left
  actual     | "Actual"     | :fit             | :right
}

pub fn show(edit app: App) {
  lines = app.lines()
  slots = app.order.slots()
  headings = Column.all.map(column => ui.TableColumn {
    title: column.title,
    width: column.width,
    align: column.align,
  })

  cursor = ui.table_list("order", headings, lines.size, app.cursor, (line, position) => {
    column = Column.all[position]
    (text, style) = cell(app.order, slots, lines[line], column)
    ui.label(text, style: style, align: column.align)
  })

  app.select(cursor)
}

fn cell(order: Order, slots: [Slot], line: Line, column: Column) -> (Text, Style) {
  match (line, column) {
    (:row(index), _) => (
      row_cell(order.rows[index], slots[index], column),
      row_style(order.rows[index], slots[index], column),
    )
    (:sign_on, :start) => (time_text(order.sign_on), Style {})
    (:sign_on, :item) => ("Sign-on", Style {})
    (:junction(index), :start) =>
      (time_text(slots[index].ready), margin_style(slots[index].margin()))
    (:junction(index), :item) =>
      ("» {margin_text(slots[index].margin())}", margin_style(slots[index].margin()))
    else => ("", Style {})
  }
}

fn row_cell(row: Row, slot: Slot, column: Column) -> Text {
  match column {
    :start => time_text(slot.start)
    :latest => if slot.latest is some(latest) { time_text(latest) } else { "-" }
    :item => row.title
    :length => length_text(row.length)
    :overlap => overlap_text(row.longest() - slot.air_time, row.permitted_overlap())
    :importance => if row.role is :item(importance) { importance.name } else { "FIXED" }
    :actual => match row.actual {
      some(actual) => "{if actual.is_assumed { "~" } else { "" }}{length_text(actual.length)}"
      none => ""
    }
  }
}

fn row_style(row: Row, slot: Slot, column: Column) -> Style {
  is_late = slot.latest is some(latest) and slot.start > latest
  if row.is_bulletin() { return Style { color: :cyan, bold: true } }
  if row.actual is not none { return Style { dim: true } }
  if is_late and column is :start | :latest { return Style { color: :red } }
  Style { bold: row.is_essential() }
}

// Writes "0:10" for an overlap that isn't needed, and "0:03/0:10" if 3 seconds of it are.
fn overlap_text(used: Int, permitted: Int) -> Text {
  if permitted == 0 { return "" }
  if used == 0 { length_text(permitted) } else { "{length_text(used)}/{length_text(permitted)}" }
}

pub fn margin_text(margin: Int) -> Text {
  if margin > 0 { return "GAP {length_text(margin)}" }
  if margin < 0 { "OVERRUN {length_text(-margin)}" } else { "On time" }
}

pub const on_time_style = Style { color: :green }
pub const gap_style = Style { color: :yellow, bold: true }
pub const overrun_style = Style { color: :red, bold: true }

pub fn margin_style(margin: Int) -> Style {
  if margin == 0 { return on_time_style }
  if margin > 0 { gap_style } else { overrun_style }
}
