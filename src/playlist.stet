// Chooses any number of songs for one gap: a run that's played in full, and up to three to close
// it.
import ./fill
import ./library { Artists, Song }
import ./repeats { Play }

// A song's artist has to differ from those of this many rows above it, if any song's can.
const rows_apart = 3

// **No song is there twice, and with their fades they don't overrun the gap.**
pub spec fn fits(songs: [Song], gap: Int) -> Bool {
  songs.sum(song => song.length - song.fade) <= gap and are_different(songs)
}

pub spec fn are_different(songs: [Song]) -> Bool {
  every j in 0..songs.size {
    every i in 0..j { songs[i].key != songs[j].key }
  }
}

// `songs` are in turn, and `above` has the rows above the gap.
pub fn choose(songs: [Song], gap: Size, above: [Play], artists: Artists) -> List<Song> {
  claim fits(result, gap)
  claim every song in result { songs.has(song) }

  // **If one, two or three of the songs could fill the gap, it leaves no silence.**
  claim every set: List<Song> {
    if fill.fills(set, gap) and every song in set { songs.has(song) } {
      result.sum(song => song.length) >= gap
    }
  }

  run = take_run(songs, gap, above, artists)
  if run.sum(song => song.length) == gap { return run }

  longest = songs.map(song => song.length).max() else 0
  prove every set: List<Song> {
    if fill.fills(set, gap) and every song in set { songs.has(song) } {
      gap <= fill.max_songs * longest
    }
  } by {
    prove every song in set { song.length <= longest }
    prove set.sum(song => song.length) <= set.size * longest
  }

  for count in reverse 0..(run.size + 1) {
    invariant every set: List<Song> {
      if fill.fills(set, gap) and every song in set { songs.has(song) } { count > 0 }
    }

    kept = run[..count]
    rest = gap - kept.sum(song => song.length)
    if rest > fill.max_songs * longest { break }  // Dropping more would only leave more to fill.
    used = Set.of(kept.map(song => song.key))
    unused = songs.filter(song => not used.has(song.key))
    prove if count == 0 {
      rest == gap and every song in songs { unused.has(song) }
    }

    if close(unused, rest) is some(closing) { return kept + closing }
  }

  run
}

// Keeps taking the first unused song that fits in full, until none does.
fn take_run(songs: [Song], gap: Size, above: [Play], artists: Artists) -> List<Song> {
  claim result.sum(song => song.length) <= gap and are_different(result)
  claim every song in result { songs.has(song) }

  var run = List<Song>(), used = Set<Text>(), left: Int = gap
  var keys = above.last_items(rows_apart).map(play => play.key)
  loop {
    invariant 0 <= left and left == gap - run.sum(song => song.length)
    invariant are_different(run)  // `used` has the key of each song so far.
    invariant every song in run { songs.has(song) and used.has(song.key) }

    recent = keys.last_items(rows_apart).filter_map(key => artists.get(key))
    song = songs[next_song(songs, left, used, recent, artists) else return run]
    run.push(song)
    used.add(song.key)
    keys.push(song.key)
    left -= song.length
  }
}

// Finds the first unused song that fits and isn't by a recent artist, or else the first that fits.
fn next_song(songs: [Song], left: Int, used: Set<Text>, recent: [Text], artists: Artists) -> Size? {
  claim if result is some(index) {
    index < songs.size and songs[index].length <= left and not used.has(songs[index].key)
  }

  var first: Size? = none
  for index, song in songs {
    if song.length > left or used.has(song.key) { continue }
    if not (artists.get(song.key) is some(artist) and recent.has(artist)) { return index }
    if first is none { first = index }
  }

  first
}

// `fill.find` would take the single song that needs the least fade, and not the first in turn.
fn close(songs: [Song], rest: Size) -> List<Song>? {
  claim if result is some(found) {
    fill.fills(found, rest) and every song in found { songs.has(song) }
  }

  claim every set: List<Song> {
    if fill.fills(set, rest) and every song in set { songs.has(song) } { result is not none }
  }

  if songs.first_where(song => song.length - song.fade <= rest <= song.length) is some(song) {
    return [song]
  }

  fill.find(songs, rest)
}
