// The order in which songs get their turn in a plan, so that the whole library is played.
import ./library { Song }
import ./repeats { Play }

// How many days on either side of the open one count toward a song's turn.
pub const days = 7

// Puts the songs in turn for the gap from `from` to `to`. Those with no play come first, and then
// those whose nearest play is furthest away. Ties keep their order.
pub fn sort(edit songs: List<Song>, today: [Play], turn_days: [Play], from: Int, to: Int) {
  claim is_permutation(songs, old songs)

  var nearest = Map<Text, Int>()
  for plays in [today, turn_days] {
    for play in plays {
      distance = min((play.time - from).abs(), (play.time - to).abs())
      edit least = nearest.get_or_insert(play.key, distance)
      least = min(least, distance)
    }
  }

  songs.sort_by_int(song => -(nearest.get(song.key) else Int.max_value()))
}
