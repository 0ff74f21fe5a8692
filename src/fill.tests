import random

fn found(songs: [Song], gap: Size) -> Text {
  (find(songs, gap) else []).map(song => song.title).join(" ")
}

test "a song fits from its full length down to the end of its fade, and not a second more" {
  (gap, expected) = each((201, ""), (200, "a"), (190, "a"), (189, ""))
  expect found([Song("a", 200, 10)], gap) == expected
}

test "the song that needs the least fade is chosen" {
  expect found([Song("a", 210, 20), Song("b", 202, 20), Song("c", 205, 20)], 200) == "b"
}

test "up to three songs are combined, but not four" {
  songs = [Song("a", 100, 0), Song("b", 110, 0), Song("c", 130, 0), Song("d", 170, 0)]
  expect found(songs, 240) == "b c" and found(songs, 400) == "c a d"
  expect found(songs, 510) == ""
}

test "a song isn't used twice, even if the library lists it twice" {
  expect found([Song("a", 100, 0), Song("A", 120, 0)], each(200, 220)) == ""
  copies = List.filled(3, Song("a", 100, 0))
  expect found(copies + [Song("b", 100, 0), Song("c", 100, 0)], 300) == "a b c"
}

test "the examples in fill.stet are as its comments say" {
  songs = [Song("A", 5, 1), Song("B", 9, 3), Song("C", 12, 5)]
  (a, b, c) = (0, 1, 2)
  shelf = Shelf(songs)
  expect shelf.spans == [
    Span { from: 4, to: 5, indexes: [a] },
    Span { from: 6, to: 6, indexes: [b] },
    Span { from: 7, to: 9, indexes: [b, c] },
    Span { from: 10, to: 12, indexes: [c] },
  ]
  expect shelf.begun_counts == [0, 0, 0, 0, 1, 1, 2, 3, 3, 3]
  expect shelf.two(13, 18, none) == Pair { shorter: b, longer: c, total: 13 }
  expect shelf.three(24) == (b, Pair { shorter: a, longer: c, total: 16 })
  expect [8, 15, 24].map(gap => found(songs, gap)) == ["B", "B C", "B A C"]
}

test "an empty library fills nothing" { expect find([], each(0, 1, 200)) is none }

// Tries every set of up to three songs, and returns the size of the smallest that fits.
fn fewest_by_trying_all(songs: [Song], gap: Int) -> Int? {
  var sets: List<List<Song>> = [[]]
  for size in 1..=3 {
    sets = sets.flat_map(set => {
      songs.filter(song => set.all(other => other.title != song.title)).map(song => set + [song])
    })

    if sets.any(set => 0 <= set.sum(song => song.length) - gap <= set.sum(song => song.fade)) {
      return size
    }
  }

  none
}

// Small numbers make titles and running times coincide often.
type Small = Int where 0 <= it <= 7
type FewSongs = List<(Small, Small, Small)> where it.size <= 7

test "it finds the fewest songs whenever any set fits" (drawn: FewSongs, pick: u8) {
  songs = drawn.map(((title, kept, fade)) => Song("{title}", 1 + kept + fade / 3, fade / 3))
  gap = Int(pick) % 32
  expect find(songs, gap).map(set => Int(set.size)) == fewest_by_trying_all(songs, gap)
}

// Tries every split of the gap into `count` running times, the most even first, and for each time
// tries the songs in order.
fn first_by_trying_all(songs: [Song], gap: Int, count: Int) -> List<Song>? {
  least = if count == 1 { gap } else { 1 }
  for share in reverse least..(gap / count + 1) {
    for song in songs {
      if not (song.length - song.fade <= share <= song.length) { continue }
      if count == 1 { return [song] }
      others = songs.filter(other => other.title != song.title)
      if first_by_trying_all(others, gap - share, count - 1) is some(rest) { return [song] + rest }
    }
  }

  none
}

test "it finds the same songs, in the same order, as trying every second would" {
  set_time_limit(120s)
  for seed in 0..300 {
    var rng = random.new(u64(seed))
    songs = List.filled_by(1 + rng.below(9), _ => {
      fade = rng.below([1, 3, 15][rng.below(3)])
      Song("{rng.below(7)}", 1 + rng.below(12) + fade, fade)
    })

    by_length = songs.sorted_by(song => song.length)
    for gap in 0..60 {
      expect find(songs, gap)
        == (first_by_trying_all(by_length, gap, 1)
          else first_by_trying_all(by_length, gap, 2)
          else first_by_trying_all(by_length, gap, 3))
    }
  }
}
