// Finds one, two or three songs that fill a gap to the second.
//
// Trying every three songs would be too slow for a large library. But songs have only a few hundred
// different running times, so this tries the ways to split the gap, and looks songs up by time. A
// fade may be hours long, so it takes the times a span at once, and never second by second.
part proofs/fill

import ./library { Song }
import ./seconds { Length }

pub const max_songs = 3

// **The songs fill the gap:** in full they leave no silence, and with their fades they don't
// overrun.
pub spec fn fills(songs: [Song], gap: Int) -> Bool {
  1 <= songs.size <= 3
    and songs.sum(song => song.length - song.fade) <= gap <= songs.sum(song => song.length)
    and every j in 0..songs.size {
      every i in 0..j { songs[i].key != songs[j].key }
    }
}

// Returns as few songs as will do, or none if no three can fill the gap.
pub fn find(songs: [Song], gap: Size) -> List<Song>? {
  claim if result is some(found) { fills(found, gap) }
  claim if result is some(found) {
    every song in found { songs.has(song) }
  }

  // **If any songs fill the gap, some are found,** and no more of them than it takes.
  claim every set: List<Song> {
    if fills(set, gap) and every song in set { songs.has(song) } {
      result is some(found) and found.size <= set.size
    }
  }

  shelf = Shelf(songs)
  prove every set: List<Song> {
    if fills(set, gap) and every song in set { songs.has(song) } {
      (set.size != 1 or any span in shelf.spans { span.from <= gap <= span.to })
        and (set.size != 2 or not has_no_two(shelf, gap, gap, none))
        and (set.size != 3 or not has_no_three(shelf, gap))
    }
  } by {
    finds_set(shelf, gap, set)
  }

  if shelf.spans.first_where(span => span.from <= gap <= span.to) is some(span) {
    return [songs[span.indexes[0]]]
  }

  if shelf.two(gap, gap, none) is some(pair) { return [songs[pair.shorter], songs[pair.longer]] }
  (first, rest) = try shelf.three(gap)
  [songs[first], songs[rest.shorter], songs[rest.longer]]
}

// `indexes` has the shortest songs that can run for any time from `from` to `to`, since those lose
// the least to a fade. Three different ones are enough, as the rest of a set rules out at most two.
data Span { from: Length, to: Length, indexes: List<Size> }

// The spans are in order, and cover each time that any song can run for. For each time before the
// last one begins, `begun` counts those that have.
type Shelf { songs: [Song], spans: List<Span>, begun: List<Size> }
  claim every span in @spans { is_sound(@songs, span) and not span.indexes.is_empty() }
  claim every j in 0..@spans.size {
    every i in 0..j { @spans[i].to < @spans[j].from }
  }
  claim every span in @spans { span.from <= @begun.size }
  claim every time in 0..@begun.size { have_begun(@spans, @begun[time], time) }

fn Shelf.new(songs: [Song]) -> Shelf {
  claim result.songs == songs
  claim is_stocked(songs, result.spans, 0)

  var spans = spans_from_longest(songs), begun = List<Size>()
  spans.reverse()
  for at, span in spans { begun.grow_to(span.from, at) }

  Shelf { songs, spans, begun }
}

// Goes down through the times, from each song's length to that of the next shorter one.
fn spans_from_longest(songs: [Song]) -> List<Span> {
  claim are_falling(songs, result, 0) and is_stocked(songs, result, 0)

  by_length = List.filled_by(songs.size, i => i).sorted_by(i => songs[i].length)
  var spans = List<Span>(), long_enough = List<Size>()
  for at, index in reverse by_length {
    spec reached = if at == 0 { 0 } else { songs[by_length[at - 1]].length }

    invariant every done in by_length[at..] {
      long_enough.has(done) or songs[done].length - songs[done].fade > reached
    }

    long_enough.push(index)
    next_length = if at == 0 { 0 } else { songs[by_length[at - 1]].length }
    var to = songs[index].length
    while to > next_length {
      invariant are_falling(songs, spans, to) and is_stocked(songs, spans, to)
      invariant every done in by_length[at..] {
        long_enough.has(done) or songs[done].length - songs[done].fade > to
      }

      span = span_ending_at(songs, edit long_enough, next_length + 1, to)
      to = span.from - 1
      if not span.indexes.is_empty() { spans.push(span) }
    }
  }

  spans
}

// Returns the span that reaches down from `to` as far as its songs do, or else to `lowest`.
// `long_enough` has the shortest song last, and loses any that turn out not to fade as far as `to`.
fn span_ending_at(songs: [Song], edit long_enough: List<Size>, lowest: Length, to: Length) -> Span {
  proved require lowest <= to, are_long_enough(songs, long_enough, to)

  claim is_sound(songs, result) and result.from >= lowest and result.to == to
  claim are_long_enough(songs, long_enough, to)
  claim every index in old long_enough {
    if can_run(songs, index, to) {
      long_enough.has(index) and stands_for(songs, result.indexes, songs[index])
    }
  }

  spec given = long_enough
  var span = Span { from: lowest, to, indexes: [] }, at = long_enough.size
  while at > 0 and span.indexes.size < max_songs {
    invariant at <= min(given.size, long_enough.size) and long_enough[..at] == given[..at]

    // Each song so far that can run for `to` is kept, and the span is full or has its title.
    invariant every index in given[at..] {
      if can_run(songs, index, to) {
        long_enough[at..].has(index) and stands_for(songs, span.indexes, songs[index])
      }
    }

    at -= 1
    song = songs[long_enough[at]]
    if song.length - song.fade > to {
      long_enough.remove(at)
    } else if span.indexes.all(other => songs[other].key != song.key) {
      span.indexes.push(long_enough[at])
      span.from = max(span.from, song.length - song.fade)
    }
  }

  span
}

// Counts the spans that begin by this time. A binary search here would be several times slower.
fn Shelf.begun_by(self, time: Size) -> Size {
  claim have_begun(@spans, result, time)

  if time < @begun.size { @begun[time] } else { @spans.size }
}

// Two songs that together run for `time`.
data Pair { shorter: Size, longer: Size, time: Int }

// Finds two songs other than `taken` that run for as little as they can, from `least` to `most`.
// Even splits come first here and in `three`, so that ordinary songs are preferred to a jingle and
// an epic.
fn Shelf.two(self, least: Size, most: Size, taken: Str?) -> Pair? {
  proved require least <= most

  claim if result is some(pair) { least <= pair.time <= most and is_pair(@songs, pair, taken) }
  claim if result is none { has_no_two(self, least, most, taken) }

  var best: Pair? = none, limit: Int = most

  // One song takes at least half of the time. If that's long, few or none can.
  for at in @spans.partition_point(span => span.to * 2 < least)..@spans.size {
    invariant best is not none or every j in 0..at {
      every i in 0..=j {
        make_no_pair(@songs, @spans[i], @spans[j], least, most, taken)
      }
    }

    longer = @spans[at]
    if longer.from > limit { break }
    for n, shorter in reverse @spans[..min(@begun_by(limit - longer.from), at + 1)] {
      invariant least <= limit <= most and (best is not none or limit == most)
      invariant if best is some(pair) {
        least <= pair.time <= most and is_pair(@songs, pair, taken)
      }

      invariant best is not none
        or every i in n..=at { make_no_pair(@songs, @spans[i], longer, least, most, taken) }

      if shorter.to + longer.to < least { break }
      (a, b) = @one_from_each(shorter, longer, taken) else continue
      time = max(shorter.from + longer.from, least)
      best = Pair { shorter: a, longer: b, time }
      if time == least { return best }
      limit = time - 1
    }
  }

  best
}

fn Shelf.one_from_each(self, first: Span, second: Span, taken: Str?) -> (Size, Size)? {
  claim if result is some((a, b)) {
    first.indexes.has(a) and second.indexes.has(b) and not clash(@songs, a, b, taken)
  } else {
    all_clash(@songs, first, second, taken)
  }

  for a in first.indexes {
    for b in second.indexes {
      if @songs[a].key != @songs[b].key and taken != @songs[a].key and taken != @songs[b].key {
        return (a, b)
      }
    }
  }

  none
}

// The first song runs for as much as it can of a third of the gap.
fn Shelf.three(self, gap: Size) -> (Size, Pair)? {
  claim if result is some((a, rest)) {
    can_run(@songs, a, gap - rest.time) and is_pair(@songs, rest, @songs[a].key)
  }

  claim if result is none { has_no_three(self, gap) }

  for span in reverse @spans {
    if span.from > gap / 3 { continue }
    var best: (Size, Pair)? = none
    for n, a in span.indexes {
      invariant best is not none
        or every tried in span.indexes[..n] { leads_nowhere(self, gap, span, tried) }

      rest = @two(gap - min(span.to, gap / 3), gap - span.from, @songs[a].key) else continue
      if best is some((_, other)) and other.time <= rest.time { continue }
      best = (a, rest)
    }

    if best is not none { return best }
  }

  none
}
