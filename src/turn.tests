// The gap is from 1,000 to 2,000. A play counts the same whichever day it's listed under.
fn in_turn(plays: [(Str, Int)]) -> Text {
  var songs = ["a", "b", "c"].map(title => Song(title, 200, 0))
  all = plays.map(((key, time)) => Play { key, time })
  sort(edit songs, all[..all.size / 2], all[all.size / 2..], 1000, 2000)
  songs.map(song => song.title).join(" ")
}

test "songs with no play come first, and then the one whose play is furthest away" {
  expect in_turn([]) == "a b c"
  expect in_turn([("a", 500), ("b", -500_000)]) == "c b a"
}

test "an earlier play is measured to the gap's start, and a later one to its end" {
  (later, expected) = each((2499, "c a b"), (2500, "c a b"), (2501, "c b a"))
  expect in_turn([("a", 500), ("b", later)]) == expected
}

test "a tie goes by the library's order, whichever side the plays are on" {
  expect in_turn([("c", 500), ("b", 2500), ("a", each(500, 2500))]) == "a b c"
}

test "only a song's nearest play counts, wherever it's listed" {
  plays: List<(Str, Int)> = [("a", -9000), ("a", 2100), ("a", 9000), ("b", 500), ("c", 0)]
  expect in_turn(plays) == "c b a" and in_turn(plays.reversed()) == "c b a"
}
