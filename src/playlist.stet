// Chooses any number of songs for one gap: a run that's played in full, and up to three to close
// it.
import ./fill
import ./library { Artists, Song }
import ./repeats { Play }

// A song's artist has to differ from those of this many rows above it, if any song's can.
const rows_apart = 3

// `songs` are in turn, and `above` has the rows above the gap.
pub fn choose(songs: [Song], gap: Size, above: [Play], artists: Artists) -> List<Song> {
  run = take_run(songs, gap, above, artists)
  if run.sum(song => song.length) == gap { return run }

  longest = songs.map(song => song.length).max() else 0
  for count in reverse 0..(run.size + 1) {
    kept = run[..count]
    rest = gap - kept.sum(song => song.length)
    if rest > fill.max_songs * longest { break }  // Dropping more would only leave more to fill.
    used = Set.of(kept.map(song => song.key))
    unused = songs.filter(song => not used.has(song.key))
    if close(unused, rest) is some(closing) { return kept + closing }
  }

  run
}

// Keeps taking the first unused song that fits in full, until none does.
fn take_run(songs: [Song], gap: Size, above: [Play], artists: Artists) -> List<Song> {
  var run = List<Song>(), used = Set<Text>(), left: Int = gap
  var keys = above.last_items(rows_apart).map(play => play.key)
  loop {
    recent = keys.last_items(rows_apart).filter_map(key => artists.get(key))
    song = songs[next_song(songs, left, used, recent, artists) else return run]
    run.push(song)
    used.add(song.key)
    keys.push(song.key)
    left -= song.length
  }
}

// Finds the first unused song that fits and isn't by a recent artist, or else the first that fits.
fn next_song(songs: [Song], left: Int, used: Set<Text>, recent: [Text], artists: Artists) -> Size? {
  var first: Size? = none
  for index, song in songs {
    if song.length > left or used.has(song.key) { continue }
    if not (artists.get(song.key) is some(artist) and recent.has(artist)) { return index }
    if first is none { first = index }
  }

  first
}

// `fill.find` would take the single song that needs the least fade, and not the first in turn.
fn close(songs: [Song], rest: Size) -> List<Song>? {
  if songs.first_where(song => song.length - song.fade <= rest <= song.length) is some(song) {
    return [song]
  }

  fill.find(songs, rest)
}
