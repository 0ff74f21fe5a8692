// Each line has a title, a length, a fade and an artist.
fn chosen(lines: [Str], gap: Size, above: [Str] = []) -> Text {
  plays = above.map(key => Play { key, time: 0 })
  listed = library.parse("title,length,fade,artist\n" + lines.join("\n"))
  choose(listed.songs, gap, plays, listed.artists).map(song => song.title).join(" ")
}

test "the run goes past a song that's too long, and stops when none fits" {
  songs = ["a,100,0,", "b,300,0,", "c,110,0,", "d,120,0,"]
  expect chosen(songs, 330) == "a c d" and chosen(songs, 99) == ""
}

test "any line of a title may be used, but only one" {
  songs = ["a,300,0,", "A,100,0,", "b,50,0,"]
  expect chosen(songs, 1000) == "a b" and chosen(songs, 150) == "A b"
}

test "an artist comes round again after three other rows, whatever they are" {
  songs = ["a,100,0,Mele", "b,100,0,Sina", "old,900,0,Mele"]
  expect chosen(songs, 100, ["old", "talk", "talk"]) == "b"
  expect chosen(songs, 100, ["old", "talk", "talk", "talk"]) == "a"
}

test "an artist isn't skipped if that rules out every song that fits" {
  songs = ["a,100,0,Mele", "b,100,0,Mele", "c,300,0,Sina", "d,100,0,Mele"]
  expect chosen(songs, 300) == "a b d"
}

test "a later line of a title has the first line's artist" {
  songs = ["a,100,0,Mele", "b,900,0,Mele", "B,100,0,Sina", "c,100,0,"]
  expect chosen(songs, 200) == "a c"
}

test "a single closing song is the first in turn that does, by any artist" {
  songs = ["a,100,0,Mele", "b,70,20,Mele", "c,51,20,Sina"]
  expect chosen(songs, 150) == "a b"
}

test "fewer dropped songs come before fewer closing ones" {
  // Dropping both a and b would let e close it alone.
  songs = ["a,100,0,", "b,90,0,", "c,60,0,", "d,45,0,", "e,205,0,"]
  expect chosen(songs, 205) == "a d c"
}

test "a dropped song may close" {
  expect chosen(["a,100,0,", "b,60,10,", "c,45,0,"], 200) == "a c b"
}

test "the whole run may be dropped, and is all kept if even that doesn't help" {
  songs = ["a,100,0,", "b,60,0,", "c,175,0,"]
  expect chosen(songs, 175) == "c" and chosen(songs, 174) == "a b"
}
