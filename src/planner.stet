// Plans the music for gaps in the running order.
import ./advice { Music, plays }
import ./order { Order }
import ./playlist
import ./turn

// What one press did. Only a gap that isn't past is tried.
pub data Tally {
  songs_added: Size = 0,
  gaps_tried: Size = 0,
  gaps_open: Size = 0,
  // Whether any song was allowed in any of those gaps, even one that was too long.
  had_songs: Bool = false,
}

// Plans the gap before each bulletin from row `first` to just above row `end`, in order. `declined`
// has the keys of songs that the presenter doesn't want.
pub fn plan(edit order: Order, first: Size, end: Size, music: Music, declined: Set<Text>) -> Tally {
  require end <= order.rows.size

  var tally = Tally {}
  for index in max(first, order.aired_count())..end {
    bulletin = index + tally.songs_added
    if not order.rows[bulletin].is_bulletin() { continue }
    slot = order.slots()[bulletin]
    if slot.margin() <= 0 { continue }

    today = plays(order)
    var allowed = music.allowed(today, slot, declined)
    turn.sort(edit allowed, today, music.turn_days, slot.ready, slot.start)
    songs = playlist.choose(allowed, slot.margin(), today[..bulletin], music.artists)
    order.add_songs(bulletin, songs)

    tally.songs_added += songs.size
    tally.gaps_tried += 1
    if songs.sum(song => song.length) < slot.margin() { tally.gaps_open += 1 }
    if not allowed.is_empty() { tally.had_songs = true }
  }

  tally
}
