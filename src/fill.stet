// Finds one, two or three songs that fill a gap to the second.
//
// Trying every three songs would be too slow for a large library. So this first puts the songs on a
// shelf, which says which of them can run for each time, and then tries the ways to split the gap.
// A fade may be hours long, so it takes the times a span at once, and never second by second.
//
// The examples in this file, which fill.tests checks, use these three songs:
//
//     song  length  fade  seconds that it can run for
//     A      5      1     4 5
//     B      9      3         6 7 8 9
//     C     12      5           7 8 9 10 11 12
//
// Their shelf has four spans, which are 4-5 with A, 6-6 with B, 7-9 with B and C, and 10-12 with C.
// A gap of 8 is in the third, so B fills it. A gap of 15 takes two songs, and one of 24 takes
// three.
//
// The search doesn't depend on any `claim`, `invariant`, `prove` or `spec` line. To read it without
// them, run `stet doc src/fill.stet --code`.
part proofs/fill

import ./library { Song }
import ./seconds { Length }

pub const max_songs = 3

// **The songs fill the gap:** in full they leave no silence, and with their fades they don't
// overrun.
pub spec fn fills(songs: [Song], gap: Int) -> Bool {
  1 <= songs.size <= 3
    and songs.sum(song => song.length - song.fade) <= gap <= songs.sum(song => song.length)
    and every j in 0..songs.size {
      every i in 0..j { songs[i].key != songs[j].key }
    }
}

// Returns as few songs as will do, or none if no three can fill the gap.
pub fn find(songs: [Song], gap: Size) -> List<Song>? {
  claim if result is some(found) { fills(found, gap) }
  claim if result is some(found) {
    every song in found { songs.has(song) }
  }

  // **If any songs fill the gap, some are found,** and no more of them than it takes.
  claim every set: List<Song> {
    if fills(set, gap) and every song in set { songs.has(song) } {
      result is some(found) and found.size <= set.size
    }
  }

  shelf = Shelf(songs)
  prove every set: List<Song> {
    if fills(set, gap) and every song in set { songs.has(song) } {
      (set.size != 1 or any span in shelf.spans { span.from <= gap <= span.to })
        and (set.size != 2 or not has_no_two(shelf, gap, gap, none))
        and (set.size != 3 or not has_no_three(shelf, gap))
    }
  } by {
    finds_set(shelf, gap, set)
  }

  if shelf.spans.first_where(span => span.from <= gap <= span.to) is some(span) {
    return [songs[span.indexes[0]]]
  }

  if shelf.two(gap, gap, none) is some(pair) { return [songs[pair.shorter], songs[pair.longer]] }
  (first, rest) = try shelf.three(gap)
  [songs[first], songs[rest.shorter], songs[rest.longer]]
}

// Each song in `indexes` can run for any time from `from` to `to`. They're the shortest that can,
// and the shortest is first, since it loses the least to a fade. Three different titles are enough,
// as the rest of a set rules out at most two.
data Span { from: Length, to: Length, indexes: List<Size> }

type Shelf {
  songs: [Song],
  // These go from short times to long ones. They cover each time that any song can run for, once.
  spans: List<Span>,
  // For each time before the last span begins, this has how many spans begin at or before it. In
  // the example it's 0 0 0 0 1 1 2 3 3 3, so the spans that begin by 6 are the first two.
  begun_counts: List<Size>,
}
  claim every span in @spans { is_sound(@songs, span) and not span.indexes.is_empty() }
  claim every j in 0..@spans.size {
    every i in 0..j { @spans[i].to < @spans[j].from }
  }
  claim every span in @spans { span.from <= @begun_counts.size }
  claim every time in 0..@begun_counts.size { have_begun(@spans, @begun_counts[time], time) }

fn Shelf.new(songs: [Song]) -> Shelf {
  claim result.songs == songs
  claim is_stocked(songs, result.spans, 0)

  var spans = spans_from_longest(songs), begun_counts = List<Size>()
  spans.reverse()
  for at, span in spans { begun_counts.grow_to(span.from, at) }

  Shelf { songs, spans, begun_counts }
}

// Makes the spans by going down through the times, from each song's length to the next shorter
// one's. In that direction, a song joins `long_enough` at its length, and leaves for good below its
// fade. The newest is always the shortest, so the songs that a span wants are at the end of that
// list.
//
//     to  long_enough          span               why it goes no lower
//     12  C joins              10-12 with C       B joins at 9
//      9  B joins              7-9 with B and C   C can't fade below 7
//      6  C leaves             6-6 with B         A joins at 5
//      5  A joins, B leaves    4-5 with A         A can't fade below 4
//      3  A leaves             none
fn spans_from_longest(songs: [Song]) -> List<Span> {
  claim are_falling(songs, result, 0) and is_stocked(songs, result, 0)

  by_length = List.filled_by(songs.size, i => i).sorted_by(i => songs[i].length)
  var spans = List<Span>(), long_enough = List<Size>()
  for at, index in reverse by_length {
    spec reached = if at == 0 { 0 } else { songs[by_length[at - 1]].length }

    invariant every done in by_length[at..] {
      long_enough.has(done) or songs[done].length - songs[done].fade > reached
    }

    long_enough.push(index)
    next_length = if at == 0 { 0 } else { songs[by_length[at - 1]].length }
    var to = songs[index].length
    while to > next_length {
      invariant are_falling(songs, spans, to) and is_stocked(songs, spans, to)
      invariant every done in by_length[at..] {
        long_enough.has(done) or songs[done].length - songs[done].fade > to
      }

      span = span_ending_at(songs, edit long_enough, next_length + 1, to)
      to = span.from - 1
      if not span.indexes.is_empty() { spans.push(span) }
    }
  }

  spans
}

// Makes one line of that table. It takes up to three titles from the end of `long_enough`, and
// removes any song on the way that can't fade as far as `to`. The span reaches down as far as all
// of its songs do, but not below `lowest`, since a shorter song joins there. It has no songs if
// none is left.
fn span_ending_at(songs: [Song], edit long_enough: List<Size>, lowest: Length, to: Length) -> Span {
  proved require lowest <= to, are_long_enough(songs, long_enough, to)

  claim is_sound(songs, result) and result.from >= lowest and result.to == to
  claim are_long_enough(songs, long_enough, to)
  claim every index in old long_enough {
    if can_run(songs, index, to) {
      long_enough.has(index) and stands_for(songs, result.indexes, songs[index])
    }
  }

  spec given = long_enough
  var span = Span { from: lowest, to, indexes: [] }, at = long_enough.size
  while at > 0 and span.indexes.size < max_songs {
    invariant at <= min(given.size, long_enough.size) and long_enough[..at] == given[..at]

    // Each song so far that can run for `to` is kept, and the span is full or has its title.
    invariant every index in given[at..] {
      if can_run(songs, index, to) {
        long_enough[at..].has(index) and stands_for(songs, span.indexes, songs[index])
      }
    }

    at -= 1
    song = songs[long_enough[at]]
    if song.length - song.fade > to {
      long_enough.remove(at)
    } else if span.indexes.all(other => songs[other].key != song.key) {
      span.indexes.push(long_enough[at])
      span.from = max(span.from, song.length - song.fade)
    }
  }

  span
}

// Counts the spans that begin by this time. A binary search here would be several times slower.
fn Shelf.begun_by(self, time: Size) -> Size {
  claim have_begun(@spans, result, time)

  if time < @begun_counts.size { @begun_counts[time] } else { @spans.size }
}

// Two songs that together run for `total` seconds.
data Pair { shorter: Size, longer: Size, total: Int }

// Finds two songs, neither with the key `taken`, whose total time is as low as it can be from
// `min_total` to `max_total`. `find` gives the gap for both, and only `three` gives a range.
//
// The longer song's span goes up from half of the total, and the shorter one's comes down. So of
// the pairs with one total, the most even is found first, and two ordinary songs are preferred to a
// jingle and an epic. After that, only a lower total can win, so `max_useful` drops below it.
//
// For 13 to 18, it first takes both songs from 7-9. That's a total of 14, so `max_useful` drops to
// 13. Then B from 6-6 and C from 7-9 make 13, and it stops, since no total can be better.
fn Shelf.two(self, min_total: Size, max_total: Size, taken: Str?) -> Pair? {
  proved require min_total <= max_total

  claim if result is some(pair) {
    min_total <= pair.total <= max_total and is_pair(@songs, pair, taken)
  }

  claim if result is none { has_no_two(self, min_total, max_total, taken) }

  var best: Pair? = none, max_useful: Int = max_total

  // The longer song takes at least half of the total, so this skips the spans that end before that.
  for at in @spans.partition_point(span => span.to * 2 < min_total)..@spans.size {
    invariant best is not none or every j in 0..at {
      every i in 0..=j {
        make_no_pair(@songs, @spans[i], @spans[j], min_total, max_total, taken)
      }
    }

    longer = @spans[at]
    if longer.from > max_useful { break }

    // The shorter song's span is no later than this one, and has to begin in the time that's left.
    for n, shorter in reverse @spans[..min(@begun_by(max_useful - longer.from), at + 1)] {
      invariant min_total <= max_useful <= max_total
        and (best is not none or max_useful == max_total)
      invariant if best is some(pair) {
        min_total <= pair.total <= max_total and is_pair(@songs, pair, taken)
      }

      invariant best is not none or every i in n..=at {
        make_no_pair(@songs, @spans[i], longer, min_total, max_total, taken)
      }

      if shorter.to + longer.to < min_total { break }
      (a, b) = @one_from_each(shorter, longer, taken) else continue
      total = max(shorter.from + longer.from, min_total)
      best = Pair { shorter: a, longer: b, total }
      if total == min_total { return best }
      max_useful = total - 1
    }
  }

  best
}

// Takes a song from each span, as early in its list as it can. Their keys have to differ from each
// other, and from `taken`.
fn Shelf.one_from_each(self, first: Span, second: Span, taken: Str?) -> (Size, Size)? {
  claim if result is some((a, b)) {
    first.indexes.has(a) and second.indexes.has(b) and not clash(@songs, a, b, taken)
  } else {
    all_clash(@songs, first, second, taken)
  }

  for a in first.indexes {
    for b in second.indexes {
      if @songs[a].key != @songs[b].key and taken != @songs[a].key and taken != @songs[b].key {
        return (a, b)
      }
    }
  }

  none
}

// One of any three songs runs for at most a third of the gap. This gives that first song as much of
// the third as it can, for the most even split. So it tries the spans from there down, and within a
// span, it wants the other two to have the lowest total.
//
// For 24, the first song runs for 7 or 8, which leaves 16 or 17. With B first, A and C make 16.
fn Shelf.three(self, gap: Size) -> (Size, Pair)? {
  claim if result is some((a, rest)) {
    can_run(@songs, a, gap - rest.total) and is_pair(@songs, rest, @songs[a].key)
  }

  claim if result is none { has_no_three(self, gap) }

  for span in reverse @spans {
    if span.from > gap / 3 { continue }
    var best: (Size, Pair)? = none
    for n, a in span.indexes {
      invariant best is not none
        or every tried in span.indexes[..n] { leads_nowhere(self, gap, span, tried) }

      rest = @two(gap - min(span.to, gap / 3), gap - span.from, @songs[a].key) else continue
      if best is some((_, other)) and other.total <= rest.total { continue }
      best = (a, rest)
    }

    if best is not none { return best }
  }

  none
}
