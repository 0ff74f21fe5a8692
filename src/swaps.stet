// Finds a song to cut and a longer one to play instead, so that a small gap is closed.
import ./advice { Music, plays }
import ./library { Song }
import ./order { Order }
import ./repeats { Play }
import ./turn

// `song` takes the place of the row at `index`.
pub data Swap { index: Size, song: Song }

// Finds the swap nearest the bulletin. `declined` has the keys of songs that were passed over.
pub fn find(order: Order, bulletin: Size, music: Music, declined: Set<Text>) -> Swap? {
  proved require order.margin_before(bulletin) > 0, not order.has_gone_out(bulletin)

  (gap, today) = (order.slots()[bulletin], plays(order))
  first = max(order.block_start(bulletin), order.aired_count())
  song_keys = keys_in_library(today[first..bulletin], music.songs)

  // This runs at every key, so it reuses what it has ruled out. An earlier start can only bar more
  // songs, so a song that's barred for one row, or a time that none can fill, stays so further up.
  var barred = Set<Text>(), unfillable = Set<Int>()
  for index in reverse first..bulletin {
    (row, play) = (order.rows[index], today[index])
    time = row.length + gap.margin()
    if row.role is :item(:essential) or not song_keys.has(play.key) or unfillable.has(time) {
      continue
    }

    var songs = music.songs.filter(song => {
      song.length - song.fade <= time <= song.length
        and not barred.has(song.key)
        and not declined.has(song.key)
    })

    if songs.is_empty() {
      unfillable.add(time)
      continue
    }

    barred = repeats.barred(music.limit, today, music.other_days, play.time, gap.start)
    songs.retain(song => song.key != play.key and not barred.has(song.key))
    if songs.is_empty() { continue }
    turn.sort(edit songs, today, music.turn_days, play.time, gap.start)
    return Swap { index, song: songs[0] }
  }

  none
}

// Returns the keys of those plays that are songs. A set of the whole library would be slow to make.
fn keys_in_library(among: [Play], songs: [Song]) -> Set<Text> {
  keys = Set.of(among.map(play => play.key))
  Set.of(songs.filter(song => keys.has(song.key)).map(song => song.key))
}
