fn chosen(songs: [Song], gap: Size, above: [Str] = []) -> Text {
  plays = above.map(key => Play { key, time: 0 })
  choose(songs, gap, plays, library.artists(songs)).map(song => song.title).join(" ")
}

test "the run goes past a song that's too long, and stops when none fits" {
  songs = [Song("a", 100, 0), Song("b", 300, 0), Song("c", 110, 0), Song("d", 120, 0)]
  expect chosen(songs, 330) == "a c d" and chosen(songs, 99) == ""
}

test "any line of a title may be used, but only one" {
  songs = [Song("a", 300, 0), Song("A", 100, 0), Song("b", 50, 0)]
  expect chosen(songs, 1000) == "a b" and chosen(songs, 150) == "A b"
}

test "an artist comes round again after three other rows, whatever they are" {
  songs = [Song("a", 100, 0, "Mele"), Song("b", 100, 0, "Sina"), Song("old", 900, 0, "Mele")]
  expect chosen(songs, 100, ["old", "talk", "talk"]) == "b"
  expect chosen(songs, 100, ["old", "talk", "talk", "talk"]) == "a"
}

test "an artist isn't skipped if that rules out every song that fits" {
  songs = [Song("a", 100, 0, "Mele"), Song("b", 100, 0, "Mele"), Song("c", 300, 0, "Sina")]
  expect chosen(songs + [Song("d", 100, 0, "Mele")], 300) == "a b d"
}

test "a later line of a title has the first line's artist" {
  songs = [Song("a", 100, 0, "Mele"), Song("b", 900, 0, "Mele"), Song("B", 100, 0, "Sina")]
  expect chosen(songs + [Song("c", 100, 0)], 200) == "a c"
}

test "a single closing song is the first in turn that does, by any artist" {
  songs = [Song("a", 100, 0, "Mele"), Song("b", 70, 20, "Mele"), Song("c", 51, 20, "Sina")]
  expect chosen(songs, 150) == "a b"
}

test "fewer dropped songs come before fewer closing ones" {
  // Dropping both a and b would let e close it alone.
  songs = [("a", 100), ("b", 90), ("c", 60), ("d", 45), ("e", 205)]
  expect chosen(songs.map(((title, length)) => Song(title, length, 0)), 205) == "a d c"
}

test "a dropped song may close" {
  expect chosen([Song("a", 100, 0), Song("b", 60, 10), Song("c", 45, 0)], 200) == "a c b"
}

test "the whole run may be dropped, and is all kept if even that doesn't help" {
  songs = [Song("a", 100, 0), Song("b", 60, 0), Song("c", 175, 0)]
  expect chosen(songs, 175) == "c" and chosen(songs, 174) == "a b"
}
