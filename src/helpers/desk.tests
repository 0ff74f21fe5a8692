// Drives the app and its screen, with no terminal and no files.
import time { Date }
import extra/term_ui as ui
import extra/tui
import ../app { App }
import ../library { Song }
import ../models/timing_model { minutes_text }
import ../music { Music }
import ../row { Row }
import ../view
import ./samples { at, order_of, three_songs }

pub data Desk { app: App, session: ui.Session, music: Music }

pub fn Desk.new(rows: [Row], songs: [Song] = three_songs, sign_on: Str = "0:00") -> Desk {
  var order = order_of(rows)
  order.set_sign_on(at(sign_on))
  Desk { app: App.new(order), session: ui.Session.new((80, 24)), music: Music { songs } }
}

pub fn Desk.render(edit self) -> tui.Frame {
  @session.render((edit provider) => with ui.View = edit provider {
    view.heading(Date.parse("2027-01-07") else panic("that's a date"), @app.order, none)
    view.show(edit @app, @music)
  })
}

// Types the keys, and returns what's then on the screen, with one space between words.
pub fn Desk.press(edit self, keys: Str) -> Text {
  @session.send_keys(keys)
  @render().text().lines().map(line => line.words().list().join(" ")).join("\n")
}

pub fn Desk.titles(self) -> Text { samples.titles(@app.order.rows) }

// How the screen should word a gap or an overrun of less than an hour.
pub fn margin_words(margin: Int) -> Text {
  if margin == 0 { return "On time" }
  "{if margin > 0 { "GAP" } else { "OVERRUN" }} {minutes_text(margin.abs())}"
}

pub const plan_keys = "Press p to plan it with any number of songs, or P to plan later gaps too."
