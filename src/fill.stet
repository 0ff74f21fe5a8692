// Finds one, two or three songs that fill a gap to the second.
//
// Trying every three songs would be too slow for a large library. But songs have only a few hundred
// different running times, so this tries the ways to split the gap, and looks songs up by time.
part proofs/fill

import ./library { Song }

pub const max_songs = 3

// **The songs fill the gap:** in full they leave no silence, and with their fades they don't
// overrun.
pub spec fn fills(songs: [Song], gap: Int) -> Bool {
  1 <= songs.size <= 3
    and songs.sum(song => song.length - song.fade) <= gap <= songs.sum(song => song.length)
    and every j in 0..songs.size {
      every i in 0..j { songs[i].key != songs[j].key }
    }
}

// Returns as few songs as will do, or none if no three can fill the gap.
pub fn find(songs: [Song], gap: Size) -> List<Song>? {
  claim if result is some(found) { fills(found, gap) }
  claim if result is some(found) {
    every song in found { songs.has(song) }
  }

  // **If any songs fill the gap, some are found,** and no more of them than it takes.
  claim every set: List<Song> {
    if fills(set, gap) and every song in set { songs.has(song) } {
      result is some(found) and found.size <= set.size
    }
  }

  shelf = Shelf(songs, gap)
  prove every set: List<Song> {
    if fills(set, gap) and every song in set { songs.has(song) } {
      (set.size != 1 or listed(shelf, gap).size > 0)
        and (set.size != 2 or not has_no_two(shelf, gap, none))
        and (set.size != 3 or not has_no_three(shelf, gap))
    }
  } by {
    finds_set(shelf, gap, set)
  }

  if shelf.running_for(gap).first() is some(a) { return [songs[a]] }
  if shelf.two(gap, none) is some((a, b)) { return [songs[a], songs[b]] }
  (a, b, c) = try shelf.three(gap)
  [songs[a], songs[b], songs[c]]
}

// For each number of seconds, `by_time` lists songs that can run for just that long. Three
// different ones are enough, since the rest of a set rules out at most two. `times` has the
// numbers of seconds for which there are any, in order.
type Shelf { songs: [Song], by_time: List<List<Size>>, times: List<Size> }
  claim every time in 0..@by_time.size {
    every index in @by_time[time] { can_run(@songs, index, time) }
  }
  claim @times.is_sorted()
  claim every time in 0..@by_time.size { @by_time[time].is_empty() or @times.has(time) }

spec fn can_run(songs: [Song], index: Int, time: Int) -> Bool {
  0 <= index < songs.size and songs[index].length - songs[index].fade <= time <= songs[index].length
}

fn Shelf.new(songs: [Song], gap: Size) -> Shelf {
  claim result.songs == songs
  claim is_stocked(result, gap)

  longest = min(songs.map(song => song.length).max() else 0, gap)
  var by_time = List.filled(longest + 1, List<Size>())

  // Shorter songs go first, because they lose the least to a fade.
  by_length = List.filled_by(songs.size, i => i).sorted_by(i => songs[i].length)
  prove every index in 0..songs.size { by_length.has(index) }
  for at, index in by_length {
    invariant by_time.size == longest + 1
    invariant every indexes in by_time { are_different(songs, indexes) }
    invariant every done in by_length[..at] { is_shelved(songs, by_time, done, by_time.size) }

    song = songs[index]
    for time in (song.length - song.fade)..(min(song.length, longest) + 1) {
      invariant by_time.size == longest + 1
      invariant every indexes in by_time { are_different(songs, indexes) }
      invariant every done in by_length[..at] { is_shelved(songs, by_time, done, by_time.size) }
      invariant is_shelved(songs, by_time, index, time)

      if by_time[time].size < max_songs
          and by_time[time].all(other => songs[other].key != song.key) {
        by_time[time].push(index)
      }
    }
  }

  all_times: List<Size> = List.filled_by(by_time.size, time => time)
  times = all_times.filter(time => not by_time[time].is_empty())
  Shelf { songs, by_time, times }
}

fn Shelf.running_for(self, time: Size) -> [Size] {
  claim every index in result { can_run(@songs, index, time) }
  claim result == listed(self, time)

  if time < @by_time.size { @by_time[time] } else { [] }
}

// Finds two songs other than `taken`. Even splits come first here and in `three`, so that ordinary
// songs are preferred to a jingle and an epic.
fn Shelf.two(self, gap: Size, taken: Str?) -> (Size, Size)? {
  claim if result is none { has_no_two(self, gap, taken) }

  // One song takes at least half of the gap. If that's long, few or none can.
  longer_times = @times[@times.partition_point(time => time < gap - gap / 2)..]
  for done, longer in longer_times {
    invariant every tried in longer_times[..done] {
      every a in listed(self, gap - tried) {
        every b in listed(self, tried) { clash(@songs, a, b, taken) }
      }
    }

    if longer > gap { break }
    share = gap - longer
    for at, a in @running_for(share) {
      invariant every tried in listed(self, share)[..at] {
        every b in listed(self, longer) { clash(@songs, tried, b, taken) }
      }

      for n, b in @running_for(longer) {
        invariant every tried in listed(self, longer)[..n] { clash(@songs, a, tried, taken) }

        if @songs[a].key != @songs[b].key and taken != @songs[a].key and taken != @songs[b].key {
          return (a, b)
        }
      }
    }
  }

  none
}

fn Shelf.three(self, gap: Size) -> (Size, Size, Size)? {
  claim if result is none { has_no_three(self, gap) }

  for share in reverse 1..(min(gap / 3, @by_time.size) + 1) {
    for a in @running_for(share) {
      if @two(gap - share, @songs[a].key) is some((b, c)) { return (a, b, c) }
    }
  }

  none
}
