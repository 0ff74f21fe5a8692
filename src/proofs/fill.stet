// Why `find` misses nothing. Songs that fill a gap split it into a running time for each. The shelf
// has a song for each of those times that differs from the other two, and the search tries them
// all.
part of fill

spec fn runs_for(song: Song, time: Int) -> Bool { song.length - song.fade <= time <= song.length }

spec fn listed(shelf: Shelf, time: Int) -> [Size] {
  if 0 <= time < shelf.by_time.size { shelf.by_time[time] } else { [] }
}

spec fn key_at(songs: [Song], index: Int) -> [u8] {
  if 0 <= index < songs.size { songs[index].key.bytes } else { [] }
}

spec fn are_different(songs: [Song], indexes: [Size]) -> Bool {
  every j in 0..indexes.size {
    every i in 0..j { key_at(songs, indexes[i]) != key_at(songs, indexes[j]) }
  }
}

// A song is only left off a list that's full, or that has its title already.
spec fn stands_for(songs: [Song], indexes: [Size], song: Song) -> Bool {
  indexes.size >= 3 or any index in indexes { key_at(songs, index) == song.key.bytes }
}

// Whether the song at `index` has been dealt with for each of its running times below `end`.
spec fn is_shelved(songs: [Song], by_time: [List<Size>], index: Int, end: Int) -> Bool {
  every time in 0..by_time.size {
    if time < end and can_run(songs, index, time) { stands_for(songs, by_time[time], songs[index]) }
  }
}

spec fn is_stocked(shelf: Shelf, gap: Int) -> Bool {
  (every indexes in shelf.by_time { are_different(shelf.songs, indexes) })
    and every song in shelf.songs {
      every time in 0..=gap {
        if runs_for(song, time) { stands_for(shelf.songs, listed(shelf, time), song) }
      }
    }
}

spec fn clash(songs: [Song], a: Int, b: Int, taken: Str?) -> Bool {
  key_at(songs, a) == key_at(songs, b)
    or (taken is some(key) and (key.bytes == key_at(songs, a) or key.bytes == key_at(songs, b)))
}

spec fn has_no_two(shelf: Shelf, gap: Int, taken: Str?) -> Bool {
  every share in 1..(gap / 2 + 1) {
    every a in listed(shelf, share) {
      every b in listed(shelf, gap - share) { clash(shelf.songs, a, b, taken) }
    }
  }
}

spec fn has_no_three(shelf: Shelf, gap: Int) -> Bool {
  every share in 1..(gap / 3 + 1) {
    every a in listed(shelf, share) {
      0 <= a < shelf.songs.size and has_no_two(shelf, gap - share, shelf.songs[a].key)
    }
  }
}

// The first song that's listed for this time, and has neither key.
spec fn stand_in(shelf: Shelf, time: Int, one: [u8], other: [u8]) -> Size {
  listed(shelf, time).first_where(index => {
    key_at(shelf.songs, index) != one and key_at(shelf.songs, index) != other
  }) else 0
}

proof fn has_stand_in(shelf: Shelf, gap: Int, song: Song, time: Int, one: [u8], other: [u8]) {
  require is_stocked(shelf, gap), shelf.songs.has(song), runs_for(song, time), time <= gap
  require song.key.bytes != one, song.key.bytes != other

  claim listed(shelf, time).has(stand_in(shelf, time, one, other))
  claim key_at(shelf.songs, stand_in(shelf, time, one, other)) != one
  claim key_at(shelf.songs, stand_in(shelf, time, one, other)) != other
}

// `a` runs for `share`, and `b` for what that leaves of `rest`.
proof fn finds_two(shelf: Shelf, gap: Int, rest: Int, a: Song, b: Song, share: Int, taken: Str?) {
  require is_stocked(shelf, gap), shelf.songs.has(a), shelf.songs.has(b), rest <= gap
  require runs_for(a, share), runs_for(b, rest - share)
  require a.key != b.key, taken != a.key, taken != b.key

  claim not has_no_two(shelf, rest, taken)

  spec not_for_a = if taken is some(key) { key.bytes } else { b.key.bytes }
  has_stand_in(shelf, gap, a, share, b.key.bytes, not_for_a)
  spec first = stand_in(shelf, share, b.key.bytes, not_for_a)
  spec not_for_b = if taken is some(key) { key.bytes } else { key_at(shelf.songs, first) }
  has_stand_in(shelf, gap, b, rest - share, key_at(shelf.songs, first), not_for_b)
}

// `a` runs for `least`, which is at most a third of the gap, `b` for `share`, and `c` for the rest.
proof fn finds_three(shelf: Shelf, gap: Int, a: Song, b: Song, c: Song, least: Int, share: Int) {
  require is_stocked(shelf, gap), shelf.songs.has(a), shelf.songs.has(b), shelf.songs.has(c)
  require runs_for(a, least), runs_for(b, share), runs_for(c, gap - least - share), least * 3 <= gap
  require a.key != b.key, a.key != c.key, b.key != c.key

  claim not has_no_three(shelf, gap)

  has_stand_in(shelf, gap, a, least, b.key.bytes, c.key.bytes)
  spec first = stand_in(shelf, least, b.key.bytes, c.key.bytes)
  finds_two(shelf, gap, gap - least, b, c, share, shelf.songs[first].key)
}

proof fn finds_set(shelf: Shelf, gap: Int, set: [Song]) {
  require is_stocked(shelf, gap), fills(set, gap), every song in set { shelf.songs.has(song) }

  claim if set.size == 1 { listed(shelf, gap).size > 0 }
  claim if set.size == 2 { not has_no_two(shelf, gap, none) }
  claim if set.size == 3 { not has_no_three(shelf, gap) }

  // Each song in turn runs for as long as it can, leaving the least that the rest need.
  spec a = set[0]
  if set.size == 1 {
    prove set == [a]
    prove runs_for(a, gap)
  } else if set.size == 2 {
    spec b = set[1]
    prove set == [a, b]
    finds_two(shelf, gap, gap, a, b, min(a.length, gap - (b.length - b.fade)), none)
  } else {
    spec b = set[1]
    spec c = set[2]
    prove set == [a, b, c]
    spec for_a = min(a.length, gap - (b.length - b.fade) - (c.length - c.fade))
    spec for_b = min(b.length, gap - for_a - (c.length - c.fade))
    spec for_c = gap - for_a - for_b
    if for_a * 3 <= gap {
      finds_three(shelf, gap, a, b, c, for_a, for_b)
    } else if for_b * 3 <= gap {
      finds_three(shelf, gap, b, a, c, for_b, for_a)
    } else {
      finds_three(shelf, gap, c, a, b, for_c, for_a)
    }
  }
}
