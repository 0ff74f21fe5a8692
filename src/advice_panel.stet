// Draws the margin before the next bulletin, and what could be done about it.
import extra/term_ui as ui
import extra/tui { Style }
import ./app { App }
import ./cuts { Cut }
import ./library { Song }
import ./music { Music }
import ./order { Order }
import ./seconds { length_text, time_text }
import ./swaps { Swap }
import ./timetable { margin_style, margin_text }

// An offer takes a line for each song, and one more.
const usual_lines = 4

const plan_keys = "Press p to plan it with any number of songs, or P to plan later gaps too."

// `room` is how many lines it may take, if it needs more than usual.
pub fn show(app: App, music: Music, room: Size) {
  bulletin = app.next_bulletin() else return frame("No bulletin follows", Style {}, room, () => {
    ui.label("Press b to add a fixed bulletin, and a to add an item below the cursor.")
  })

  slot = app.order.slots()[bulletin]
  margin = slot.margin()
  title = "{margin_text(margin)} at {time_text(slot.start)} {app.order.rows[bulletin].title}"
  frame(title, margin_style(margin), room, () => match app.advice(bulletin, music) {
    :on_time => ui.label("The bulletin is met to the second.")
    :cut(cuts, left) => show_cuts(app.order, cuts, left)
    :play(songs) => show_songs(songs, margin)
    :swap(offered) => {
      show_swap(app.order, offered)
      ui.label(plan_keys)
    }
    :no_songs => {
      show_no_songs(music)
      ui.label(plan_keys)
    }
    :past_gap => ui.label("It's too late to fill this gap, since the bulletin has gone out.")
    :past_overrun =>
      ui.label("It's too late to cut these, since a later row has an actual duration.")
  })
}

// An empty column holds the panel open, so that the table doesn't jump as the advice changes. It
// grows for a long list of cuts, since `c` would otherwise remove items that weren't named.
fn frame(title: Str, style: Style, room: Size, children: fn()) {
  ui.panel(title, height: :fit, padding: (1, 0), border_style: style, () => ui.row(() => {
    ui.column(width: :fixed(0), height: :fixed(usual_lines), () => {})
    ui.column(width: :fill, height: :at_most(max(room, usual_lines)), children)
  }))
}

fn show_cuts(order: Order, cuts: [Cut], left: Int) {
  if cuts.is_empty() {
    return ui.label("Nothing here may be cut. Shorten or move something.")
  }

  outcome = if left > 0 { ", which still leaves {length_text(left)} over" } else { "" }
  ui.label("Press c to cut {cuts.size.with_noun("item", "items")}{outcome}:")
  names = cuts.map(cut => "{order.rows[cut.index].title} (saves {length_text(cut.saving)})")
  ui.text(names.join(", "))
}

fn show_songs(songs: [Song], gap: Int) {
  faded = songs.sum(song => song.length) - gap
  how = if faded == 0 { "with no fade" } else { "fading {length_text(faded)}" }

  // Three songs leave no line for the keys that plan, and a hint may be on the bottom line.
  ui.row(gap: 1, () => {
    ui.label("Press f to fill it, {how}, or n for other songs:", width: :fit)
    ui.label("p plan gap  P day", style: ui.theme().muted, align: :right, width: :fill)
  })

  for song in songs {
    ui.label("  {length_text(song.length)}  may fade {length_text(song.fade)}  {song.title}")
  }
}

fn show_swap(order: Order, offered: Swap) {
  (cut, song) = (order.rows[offered.index], offered.song)
  ui.text("Press s to cut {cut.title} and play {song.title} ({length_text(song.length)}) instead.")
}

fn show_no_songs(music: Music) {
  if music.songs.is_empty() {
    return ui.label("There are no songs to offer. List them in songs.csv.")
  }

  ui.text(
    "No one, two or three songs fit this gap within their fades and the limit on repeats "
      + "({music.limit.plays_per_day} a day, {music.limit.rest_minutes} minutes apart). "
      + "Add an item or change a length."
  )
}
