import ./helpers/samples { marks }

test "songs are read by the names of their columns" {
  text = "Artist,Title,Length,Fade\r\nChoir,\"Isa Lei, live\",3:25,10\r\nBand, Tōfā ,90,\r\n"
  expect parse(text).songs == [Song("Isa Lei, live", 205, 10), Song("Tōfā", 90, 0)]
  expect parse(text).artists.values() == ["choir", "band"]
}

test "the artist column is optional, and others are ignored" {
  expect parse("title,length,fade,album\nReef,200,10,Tides\n")
    == Library { songs: [Song("Reef", 200, 10)], artists: Map() }
}

fn artists_of(lines: [Text]) -> Artists {
  parse("title,artist,length,fade\n" + lines.map(line => "{line},200,0\n").join("")).artists
}

test "a title has the artist of its first line, unless that's blank" {
  found = artists_of(["Reef,Mele", "REEF,Sina", "Palm,{each("", " ", "\u{a0}")}", "palm,Sina"])
  expect found == Map.of_pairs([(title_key("Reef"), title_key("Mele"))])
}

test "artists are compared as titles are" {
  (other, is_same) = each((" KA'ENA   band", true), ("Kaena Band", false))
  found = artists_of(["a,Kaʻena Band", "b,{other}"])
  expect (found["a"] == found["b"]) == is_same
}

test "a mistake is reported with its line" {
  (line, problem) = each(
    (" ,3:00,5", Problem.no_title),
    ("b,3.00,5", Problem.bad_length),
    ("b,3:00,-5", Problem.bad_fade),
    ("b,3:00,3:00", Problem.long_fade),
    ("b,0,", Problem.long_fade),
  )
  expect parse("title,length,fade\na,1:00,0\n{line}\n") fails BadLine { line: 3, problem }
}

test "a missing column is reported" {
  expect parse("title,length\na,1:00\n") fails BadLine { problem: :no_columns, .. }
}

test "a file with no header is reported, at its first line" {
  text = each("Reef,200,10\n", "Reef,200,10\nCanoe,150,0\n")
  expect parse(text) fails BadLine { line: 1, problem: :no_columns }
}

test "a header is refused just when it lacks a column, however many songs follow" {
  columns = [each("title", "name"), each("length", "time"), each("fade", "overlap")]
  count = each(0..3)
  text = columns.join(",") + "\n" + "Reef,200,10\n".repeat(count)
  if columns == ["title", "length", "fade"] {
    expect parse(text).songs.size == count
  } else {
    expect parse(text) fails BadLine { line: 1, problem: :no_columns }
  }
}

test "an empty file is an empty library" { expect parse(each("", "\n")).songs.is_empty() }

test "an accent does make another song" { expect title_key("Tōfā") != title_key("Tofa") }

test "case, outer spaces and how a macron was typed don't make another song" {
  expect title_key(" TŌFĀ ") == title_key("to\u{304}fa\u{304}")
}

test "just the six marks are an ʻokina, just white space is a space, and nothing else changes" {
  (with_okina, with_space) = (title_key("aʻb"), title_key("a b"))
  for code in 0..=0xffff {
    char = Char.of(u32(code)) else continue
    title = "a{char}b"
    key = title_key(title)
    is_mark = marks.has(unicode.nfc("{char}"))  // Unicode has a second code for U+0060.
    expect (key == with_okina) == is_mark and (key == with_space) == char.is_space()
    if char == 'ŉ' {
      expect key == title_key("aʼNb")  // Its capital begins with one of the marks.
    } else if not is_mark and not char.is_space() {
      expect key == unicode.name_key(title)
    }
  }
}

test "leaving out, doubling or moving a mark, or leaving out a space, makes another song" {
  other = each("Hawaii Calls", "Hawai''i Calls", "Hawa'ii Calls", "Hawai' i Calls", "Hawai'iCalls")
  expect title_key(other) != title_key("Hawaiʻi Calls")
}
