// Draws the margin before the next bulletin, and what could be done about it.
import extra/term_ui as ui
import ./app { App }
import ./cuts { Cut }
import ./order { Order }
import ./seconds { length_text, time_text }
import ./timetable { margin_style, margin_text }

// It's the same whatever the advice is, so that the table doesn't jump.
const height = ui.Length.fixed(6)

pub fn show(app: App) {
  bulletin = app.next_bulletin()
    else return ui.panel("No bulletin follows", height: height, padding: (1, 0), () => {
      ui.label("Press b to add a fixed bulletin, and a to add an item below the cursor.")
    })

  slot = app.order.slots()[bulletin]
  title = "{margin_text(slot.margin())} at {time_text(slot.start)} {app.order.rows[bulletin].title}"
  ui.panel(
    title,
    height: height,
    padding: (1, 0),
    border_style: margin_style(slot.margin()),
    () => {
      match app.advice(bulletin) {
        :on_time => ui.label("The bulletin is met to the second.")
        :cut(cuts, left) => show_cuts(app.order, cuts, left)
        :no_songs => ui.label("There are no songs to offer.")
      }
    },
  )
}

fn show_cuts(order: Order, cuts: [Cut], left: Int) {
  if cuts.is_empty() {
    return ui.label("Nothing here may be cut. Shorten or move something.")
  }

  outcome = if left > 0 { ", which still leaves {length_text(left)} over" } else { "" }
  ui.label("Press c to cut {cuts.size.with_noun("item", "items")}{outcome}:")
  ui.text(
    cuts.map(cut => "{order.rows[cut.index].title} (saves {length_text(cut.saving)})").join(", ")
  )
}
