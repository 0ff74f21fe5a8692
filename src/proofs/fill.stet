// Why `find` misses nothing. Songs that fill a gap split it into a running time for each. The shelf
// has a song for each of those times that differs from the other two, and the search tries them
// all.
part of fill

spec fn runs_for(song: Song, time: Int) -> Bool { song.length - song.fade <= time <= song.length }

spec fn can_run(songs: [Song], index: Int, time: Int) -> Bool {
  0 <= index < songs.size and runs_for(songs[index], time)
}

spec fn key_at(songs: [Song], index: Int) -> [u8] {
  if 0 <= index < songs.size { songs[index].key.bytes } else { [] }
}

spec fn are_different(songs: [Song], indexes: [Size]) -> Bool {
  every j in 0..indexes.size {
    every i in 0..j { key_at(songs, indexes[i]) != key_at(songs, indexes[j]) }
  }
}

// A song is only left off a list that's full, or that has its title already.
spec fn stands_for(songs: [Song], indexes: [Size], song: Song) -> Bool {
  indexes.size >= 3 or any index in indexes { key_at(songs, index) == song.key.bytes }
}

spec fn is_sound(songs: [Song], span: Span) -> Bool {
  span.from <= span.to and are_different(songs, span.indexes) and every index in span.indexes {
    can_run(songs, index, span.from) and can_run(songs, index, span.to)
  }
}

// Whether the spans go down in order, and are all later than `above`.
spec fn are_falling(songs: [Song], spans: [Span], above: Int) -> Bool {
  (every span in spans {
    is_sound(songs, span) and not span.indexes.is_empty() and span.from > above
  })
    and every j in 0..spans.size {
      every i in 0..j { spans[i].from > spans[j].to }
    }
}

spec fn are_long_enough(songs: [Song], indexes: [Size], time: Int) -> Bool {
  every index in indexes { index < songs.size and songs[index].length >= time }
}

// Whether just the first `count` spans begin by this time.
spec fn have_begun(spans: [Span], count: Int, time: Int) -> Bool {
  every i in 0..spans.size { (i < count) == (spans[i].from <= time) }
}

spec fn holds(songs: [Song], span: Span, song: Song, time: Int) -> Bool {
  span.from <= time <= span.to and stands_for(songs, span.indexes, song)
}

// Whether every song has been dealt with, for each of its running times that's later than `above`.
spec fn is_stocked(songs: [Song], spans: [Span], above: Int) -> Bool {
  every song in songs {
    every time in (above + 1)..=song.length {
      if runs_for(song, time) {
        any span in spans { holds(songs, span, song, time) }
      }
    }
  }
}

spec fn clash(songs: [Song], a: Int, b: Int, taken: Str?) -> Bool {
  key_at(songs, a) == key_at(songs, b)
    or (taken is some(key) and (key.bytes == key_at(songs, a) or key.bytes == key_at(songs, b)))
}

spec fn is_pair(songs: [Song], pair: Pair, taken: Str?) -> Bool {
  (some(a), some(b)) = (songs.get(pair.shorter), songs.get(pair.longer)) else return false
  a.length - a.fade + b.length - b.fade <= pair.total <= a.length + b.length
    and not clash(songs, pair.shorter, pair.longer, taken)
}

spec fn all_clash(songs: [Song], first: Span, second: Span, taken: Str?) -> Bool {
  every a in first.indexes {
    every b in second.indexes { clash(songs, a, b, taken) }
  }
}

spec fn make_no_pair(
  songs: [Song],
  a: Span,
  b: Span,
  min_total: Int,
  max_total: Int,
  taken: Str?,
) -> Bool {
  a.to + b.to < min_total or a.from + b.from > max_total or all_clash(songs, a, b, taken)
}

spec fn has_no_two(shelf: Shelf, min_total: Int, max_total: Int, taken: Str?) -> Bool {
  every j in 0..shelf.spans.size {
    every i in 0..=j {
      make_no_pair(shelf.songs, shelf.spans[i], shelf.spans[j], min_total, max_total, taken)
    }
  }
}

// Whether no two songs fill what's left when the song at `first` runs for a time in `span`.
spec fn leads_nowhere(shelf: Shelf, gap: Int, span: Span, first: Int) -> Bool {
  song = shelf.songs.get(first) else return false
  has_no_two(shelf, gap - min(span.to, gap / 3), gap - span.from, song.key)
}

spec fn has_no_three(shelf: Shelf, gap: Int) -> Bool {
  every span in shelf.spans {
    span.from > gap / 3 or every first in span.indexes { leads_nowhere(shelf, gap, span, first) }
  }
}

// The position of the span that deals with this song for this time.
spec fn span_of(shelf: Shelf, song: Song, time: Int) -> Int {
  shelf.spans.find_where(span => holds(shelf.songs, span, song, time)) else 0
}

// The first song in the span at `at` that has neither key.
spec fn stand_in(shelf: Shelf, at: Int, one: [u8], other: [u8]) -> Size {
  span = shelf.spans.get(at) else return 0
  span.indexes.first_where(index => {
    key_at(shelf.songs, index) != one and key_at(shelf.songs, index) != other
  }) else 0
}

proof fn has_stand_in(shelf: Shelf, song: Song, time: Int, one: [u8], other: [u8]) {
  require is_stocked(shelf.songs, shelf.spans, 0), shelf.songs.has(song), runs_for(song, time)
  require song.key.bytes != one, song.key.bytes != other

  spec at = span_of(shelf, song, time)
  claim 0 <= at < shelf.spans.size and shelf.spans[at].from <= time <= shelf.spans[at].to
  claim shelf.spans[at].indexes.has(stand_in(shelf, at, one, other))
  claim key_at(shelf.songs, stand_in(shelf, at, one, other)) != one
  claim key_at(shelf.songs, stand_in(shelf, at, one, other)) != other
}

// `a` runs for `for_a`, and `b` for `for_b`.
proof fn finds_two(
  shelf: Shelf,
  min_total: Int,
  max_total: Int,
  a: Song,
  b: Song,
  for_a: Int,
  for_b: Int,
  taken: Str?,
) {
  require is_stocked(shelf.songs, shelf.spans, 0), shelf.songs.has(a), shelf.songs.has(b)
  require runs_for(a, for_a), runs_for(b, for_b), min_total <= for_a + for_b <= max_total
  require a.key != b.key, taken != a.key, taken != b.key

  claim not has_no_two(shelf, min_total, max_total, taken)

  spec (i, j) = (span_of(shelf, a, for_a), span_of(shelf, b, for_b))
  spec not_for_a = if taken is some(key) { key.bytes } else { b.key.bytes }
  has_stand_in(shelf, a, for_a, b.key.bytes, not_for_a)
  spec first = stand_in(shelf, i, b.key.bytes, not_for_a)
  spec not_for_b = if taken is some(key) { key.bytes } else { key_at(shelf.songs, first) }
  has_stand_in(shelf, b, for_b, key_at(shelf.songs, first), not_for_b)
  prove not make_no_pair(shelf.songs, shelf.spans[i], shelf.spans[j], min_total, max_total, taken)
  prove not make_no_pair(shelf.songs, shelf.spans[j], shelf.spans[i], min_total, max_total, taken)
}

// `a` runs for `for_a`, which is at most a third of the gap, `b` for `for_b`, and `c` for the rest.
proof fn finds_three(shelf: Shelf, gap: Int, a: Song, b: Song, c: Song, for_a: Int, for_b: Int) {
  require is_stocked(shelf.songs, shelf.spans, 0)
  require shelf.songs.has(a), shelf.songs.has(b), shelf.songs.has(c)
  require runs_for(a, for_a), runs_for(b, for_b), runs_for(c, gap - for_a - for_b), for_a * 3 <= gap
  require a.key != b.key, a.key != c.key, b.key != c.key

  claim not has_no_three(shelf, gap)

  has_stand_in(shelf, a, for_a, b.key.bytes, c.key.bytes)
  spec at = span_of(shelf, a, for_a)
  spec first = stand_in(shelf, at, b.key.bytes, c.key.bytes)
  spec (from, to) = (shelf.spans[at].from, min(shelf.spans[at].to, gap / 3))
  finds_two(shelf, gap - to, gap - from, b, c, for_b, gap - for_a - for_b, shelf.songs[first].key)
}

proof fn finds_set(shelf: Shelf, gap: Int, set: [Song]) {
  require is_stocked(shelf.songs, shelf.spans, 0)
  require fills(set, gap), every song in set { shelf.songs.has(song) }

  claim if set.size == 1 {
    any span in shelf.spans { span.from <= gap <= span.to }
  }

  claim if set.size == 2 { not has_no_two(shelf, gap, gap, none) }
  claim if set.size == 3 { not has_no_three(shelf, gap) }

  // Each song in turn runs for as long as it can, leaving the least that the rest need.
  spec a = set[0]
  if set.size == 1 {
    prove set == [a]
    prove runs_for(a, gap)
  } else if set.size == 2 {
    spec b = set[1]
    prove set == [a, b]
    spec for_a = min(a.length, gap - (b.length - b.fade))
    finds_two(shelf, gap, gap, a, b, for_a, gap - for_a, none)
  } else {
    spec b = set[1]
    spec c = set[2]
    prove set == [a, b, c]
    spec for_a = min(a.length, gap - (b.length - b.fade) - (c.length - c.fade))
    spec for_b = min(b.length, gap - for_a - (c.length - c.fade))
    spec for_c = gap - for_a - for_b
    if for_a * 3 <= gap {
      finds_three(shelf, gap, a, b, c, for_a, for_b)
    } else if for_b * 3 <= gap {
      finds_three(shelf, gap, b, a, c, for_b, for_a)
    } else {
      finds_three(shelf, gap, c, a, b, for_c, for_a)
    }
  }
}
