// Finds a song to cut and a longer one to play instead, so that a small gap is closed.
import ./cuts
import ./library { Song, title_key }
import ./music { Music, plays }
import ./order { Order }
import ./repeats { Play }
import ./timing { are_items }
import ./turn

// `song` takes the place of the row at `index`.
pub data Swap { index: Size, song: Song }

// **A swap cuts a song that may be cut, for another that fills its row and the gap** and keeps to
// the limit on repeats.
pub spec fn is_swap(index: Int, song: Song, order: Order, bulletin: Int, music: Music) -> Bool {
  row = order.rows.get(index) else return false
  (gap, from, to) = (order.margin_before(bulletin), order.start_of(index), order.start_of(bulletin))
  gap > 0
    and cuts.may_be_cut(order, index)
    and are_items(order.rows, index, bulletin)
    and (any listed in music.songs { listed.key == title_key(row.title) })
    and music.songs.has(song)
    and song.key != title_key(row.title)
    and song.length - song.fade <= row.length + gap <= song.length
    and repeats.allows(music.limit, plays(order), music.other_days, song.key, from, to)
}

// Finds the swap nearest the bulletin. `passed_over` has the keys of songs to leave out.
pub fn find(order: Order, bulletin: Size, music: Music, passed_over: Set<Text>) -> Swap? {
  proved require order.margin_before(bulletin) > 0, not order.has_gone_out(bulletin)

  claim if result is some(found) {
    is_swap(found.index, found.song, order, bulletin, music) and not passed_over.has(found.song.key)
  }

  claim every index in 0..bulletin {
    every song in music.songs {
      if is_swap(index, song, order, bulletin, music) and not passed_over.has(song.key) {
        result is some(found) and found.index >= index
      }
    }
  }

  (gap, today) = (order.slots()[bulletin], plays(order))
  first = order.first_to_come(bulletin)
  song_keys = keys_in_library(today[first..bulletin], music.songs)

  // This runs at every key, so it reuses what it has ruled out. An earlier start can only bar more
  // songs, so a song that's barred for one row, or a time that none can fill, stays so further up.
  var barred = Set<Text>(), unfillable = Set<Int>()
  for index in reverse first..bulletin {
    invariant every key: Text {
      if barred.has(key) {
        not repeats.allows(
          music.limit,
          today,
          music.other_days,
          key,
          order.over_at(index),
          gap.start,
        )
      }
    }

    invariant every time: Int {
      every song in music.songs {
        if unfillable.has(time) and song.length - song.fade <= time <= song.length {
          barred.has(song.key) or passed_over.has(song.key)
        }
      }
    }

    invariant every tried in index..bulletin {
      every song in music.songs {
        passed_over.has(song.key) or not is_swap(tried, song, order, bulletin, music)
      }
    }

    (row, play) = (order.rows[index], today[index])
    time = row.length + gap.margin()
    if row.is_essential() or not song_keys.has(play.key) or unfillable.has(time) { continue }

    var songs = music.songs.filter(song => {
      song.length - song.fade <= time <= song.length
        and not barred.has(song.key)
        and not passed_over.has(song.key)
    })

    if songs.is_empty() {
      unfillable.add(time)
      continue
    }

    barred = repeats.barred(music.limit, today, music.other_days, play.time, gap.start)
    songs.retain(song => song.key != play.key and not barred.has(song.key))
    if songs.is_empty() { continue }
    turn.sort(edit songs, today, music.turn_days, play.time, gap.start)
    return Swap { index, song: songs[0] }
  }

  none
}

// Returns the keys of those plays that are songs. A set of the whole library would be slow to make.
fn keys_in_library(among: [Play], songs: [Song]) -> Set<Text> {
  claim every play in among {
    result.has(play.key) == any song in songs { song.key == play.key }
  }

  keys = Set.of(among.map(play => play.key))
  Set.of(songs.filter(song => keys.has(song.key)).map(song => song.key))
}
