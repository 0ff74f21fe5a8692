// Rules that hold through generated runs of keys.
import ../helpers/desk { Desk }
import ../helpers/drawn_station { DrawnStation, music_of }
import ../helpers/keys { clear, down, escape, up }
import ../helpers/samples { at, forecast, item, three_songs, titles }
import ../models/timing_model { Sketches, rows_of, timed }
import ../order { Order }
import ../view { hint_time }

table Action  | keys: Str {
  cursor_up   | up
  cursor_down | down
  add         | "aChat\t1:37\t4\r"
  retype      | "e\t{clear}0:30\r{escape}"
  run_short   | "\r{clear}0:05\r"
  run_long    | "\r{clear}7:00\r"
  move_up     | "["
  move_down   | "]"
  cut         | "c"
  fill        | "f"
  pass_over   | "n"
  swap        | "s"
  plan_gap    | "p"
  plan_day    | "P"
  undo        | "u"
}

type Actions = List<Action> where it.size <= 25

// Counts the pairs of a song's plays that start less than three hours apart.
fn close_plays(order: Order) -> Int {
  slots = order.slots()
  var pairs = 0
  for j, row in order.rows {
    if not three_songs.any(song => song.title == row.title) { continue }
    for i in 0..j {
      is_close = (slots[i].start - slots[j].start).abs() < 10_800
      if order.rows[i].title == row.title and is_close { pairs += 1 }
    }
  }

  pairs
}

test "through any session, bulletins and essentials stay, and an offer meets its bulletin" (
  actions: Actions,
) {
  set_time_limit(120s)
  var desk =
    Desk([item("Funeral", 90, 0, :essential), item("Talk", 160, 9), forecast(600), forecast(920)])
  var screen = desk.press(""), was_spread_out = false
  for action in actions {
    close_before = close_plays(desk.app.order)
    is_filling = action is :fill and screen.contains("Press f")
    screen = desk.press(action.keys)
    if is_filling { expect screen.contains("met to the second") }

    rows = desk.app.order.rows
    expect rows.filter_map(row => row.fixed_time()) == [600, 920]
    expect titles(rows).contains("Funeral")

    // The whole day is shorter than a song's rest, until `run_long` makes the sign-on 7:00.
    if desk.app.order.sign_on == at("7:00") { was_spread_out = true }
    if not was_spread_out {
      expect three_songs.all(song => rows.count(row => row.title == song.title) <= 1)
    } else if action is :fill | :plan_gap | :plan_day {
      expect close_plays(desk.app.order) == close_before
    }
  }
}

test "a hint is about the last key, however quickly they come" (actions: Actions) {
  set_time_limit(120s)
  rows = [forecast(200), item("Talk", 160, 9), forecast(680)]
  var quick = Desk(rows), slow = Desk(rows)
  for action in actions {
    slow.session.advance(hint_time)
    _ = slow.press("")
    expect quick.press(action.keys) == slow.press(action.keys)
  }
}

type Reply = next_line | fill | pass_over | cut | undo
type Replies = List<Reply> where it.size <= 16

// The titles that the panel names, in their order.
fn named_in(screen: Str) -> List<Text> {
  panel = screen.cut_text("Press").1 else return []
  panel.words().filter(word => word.lower_ascii().starts_with("row")).map(word => "{word}")
}

test "f and c do just what the panel says, and songs keep to the limit once they're in" (
  sketches: Sketches,
  drawn: DrawnStation,
  replies: Replies,
) {
  set_time_limit(120s)
  var desk = Desk(rows_of(sketches + [:bulletin(5, 1, 0)]))
  station = drawn.station(:loose)
  desk.music = music_of(station)
  var screen = desk.press("")
  for reply in replies + [:fill, :cut, :fill] {
    (before, named) = (timed(desk.app.order.rows), named_in(screen))
    (is_offer, is_cut) = (screen.contains("Press f"), screen.contains("Press c"))
    bulletin = desk.app.next_bulletin() else 0
    screen = desk.press(match reply {
      :next_line => down
      :fill => "f"
      :pass_over => "n"
      :cut => "c"
      :undo => "u"
    })

    after = timed(desk.app.order.rows)
    if reply is :fill and is_offer {
      end = bulletin + named.size
      expect after[bulletin..end].map(entry => entry.row.title) == named and after[end].margin == 0
      expect (after[..bulletin] + after[end..]).map(entry => entry.start)
        == before.map(entry => entry.start)
      for song in after[bulletin..end] { station.expect_within_limit(after, song) }
    } else if reply is :cut and is_cut {
      expect (after.map(entry => entry.row.title) + named).sorted()
        == before.map(entry => entry.row.title).sorted()
    } else if reply is not :undo {
      expect after == before
    }
  }
}

type Choices = List<u8> where it.size <= 30

// The other sessions finish each form, and never click.
test "no run of keys and clicks panics, or leaves the cursor outside the table" (
  sketches: Sketches,
  choices: Choices,
) {
  set_time_limit(120s)
  var desk = Desk(rows_of(sketches))
  _ = desk.press("")
  for choice in choices {
    events = desk.session.active_events()
    desk.session.send_event(events[Int(choice) % events.size])
    _ = desk.press(if choice % 3 == 0 { "1" } else { "" })
    expect desk.app.cursor < desk.app.lines().size
  }
}
