// Finds a song to cut and a longer one to play instead, so that a small gap is closed.
import ./advice { Music, plays }
import ./library { Song }
import ./order { Order }
import ./repeats { Play }
import ./turn

// `song` takes the place of the row at `index`.
pub data Swap { index: Size, song: Song }

// Finds the swap nearest the bulletin. `declined` has the keys of songs that were passed over.
pub fn find(order: Order, bulletin: Size, music: Music, declined: Set<Text>) -> Swap? {
  require bulletin < order.rows.size

  (gap, today) = (order.slots()[bulletin], plays(order))
  for index in reverse max(order.block_start(bulletin), order.aired_count())..bulletin {
    (row, play) = (order.rows[index], today[index])
    if row.role is :item(:essential) or not music.songs.any(song => song.key == play.key) {
      continue
    }

    var songs = replacements(play, row.length + gap.margin(), gap.start, today, music, declined)
    if songs.is_empty() { continue }
    turn.sort(edit songs, today, music.turn_days, play.time, gap.start)
    return Swap { index, song: songs[0] }
  }

  none
}

// The other songs that can run for `time`, and that a plan could use from `cut` until `end`.
fn replacements(
  cut: Play,
  time: Int,
  end: Int,
  today: [Play],
  music: Music,
  declined: Set<Text>,
) -> List<Song> {
  barred = repeats.barred(music.limit, today, music.other_days, cut.time, end)
  music.songs.filter(song => {
    song.length - song.fade <= time <= song.length
      and song.key != cut.key
      and not barred.has(song.key)
      and not declined.has(song.key)
  })
}
