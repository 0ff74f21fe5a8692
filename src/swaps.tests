import ./library { title_key }
import ./repeats { Limit }
import ./row { Importance, Row }
import ./helpers/samples { aired, eight_songs, forecast, item, order_of }

const eight = Music { songs: eight_songs }

// Describes the swap for a bulletin that comes `gap` seconds after these rows.
fn offered(rows: [Row], gap: Size, music: Music, declined: [Text] = []) -> Text {
  end = order_of(rows).slots().last()?.end() else 0
  order = order_of(rows + [forecast(end + gap)])
  found = find(order, rows.size, music, Set.of(declined)) else return "none"
  "{found.song.title} for {rows[found.index].title}"
}

const moon = item("Moon", 150)

test "the new song fills the old row and the gap within its own fade, to the second" {
  (gap, expected) = each((4, "Star"), (15, "Star"), (16, "Shell"), (20, "Shell"), (30, "Tide"))
  expect offered([moon], gap, eight) == "{expected} for Moon"
  expect offered([moon], 21, eight) == "none"
}

test "another row's overlap doesn't make room for a song" {
  expect offered([moon, item("Talk", 60, 30)], 29, eight) == "none"
}

test "a song is known by its title, and is as long as its row says" {
  expect offered([item(" MOON", 200, 30)], 10, eight) == "Canoe for  MOON"
  expect offered([item("Moons", 200)], 10, eight) == "none"
}

test "an essential song is skipped for one above it" {
  importance = each(Importance.all)
  expect offered([item("Lagoon", 300), item("Moon", 150, 0, importance)], 60, eight)
    == if importance is :essential { "Palm for Lagoon" } else { "Canoe for Moon" }
}

test "a song that has gone out or is on air isn't cut, though one after it may be" {
  talk = aired(item("Talk", 60), 53)
  expect offered([aired(moon, 150)], 7, eight) == "none"
  expect offered([moon, talk], 7, eight) == "none"
  expect offered([talk, moon], 7, eight) == "none"
  expect offered([talk, item("Chat", 60), moon], 7, eight) == "Star for Moon"
}

test "the search stops at the bulletin before, even if that has a song's title" {
  expect offered([moon, Row { ..forecast(150, 150), title: "Moon" }], 7, eight) == "none"
  expect offered([], 7, eight) == "none"
}

test "a song that was passed over isn't swapped in, even if no other fits" {
  expect offered([moon], 5, eight, ["star"]) == "Shell for Moon"
  expect offered([moon], 4, eight, ["star"]) == "none"
}

test "a song doesn't replace itself, even from another library line and with no rest" {
  songs: List<Song> = [Song("Moon", 150, 0), Song("MOON", 157, 0)]
  expect offered([moon], 7, Music { songs, limit: Limit { rest_minutes: 0 } }) == "none"
}

test "the rest is measured from the old row's start, and from the bulletin" {
  (time, expected) =
    each((-10_800, "Star"), (-10_799, "Shell"), (11_016, "Shell"), (11_017, "Star"))
  music = Music { ..eight, other_days: [Play { key: title_key("Star"), time }] }
  expect offered([moon, item("Talk", 60)], 7, music) == "{expected} for Moon"
}

test "the turn is measured from the old row's start, and a tie goes by the library's order" {
  (time, expected) = each((50_217, "Star"), (50_218, "Shell"))
  turn_days: List<Play> = [Play { key: "star", time: -50_000 }, Play { key: "shell", time }]
  expect offered([moon, item("Talk", 60)], 7, Music { ..eight, turn_days }) == "{expected} for Moon"
}

test "the new song may be by the artist of the row above" {
  music = Music { ..eight, artists: Map.of_pairs([("reef", "mele"), ("star", "mele")]) }
  expect offered([item("Reef", 240), moon], 7, music) == "Star for Moon"
}
