// Plans the music for gaps in the running order.
part proofs/planner

import ./library { Song, title_key }
import ./music { Music, plays }
import ./offers { avoids, is_offer }
import ./order { Order, fixed_times }
import ./playlist
import ./repeats { Limit, Play, adds_no_repeat }
import ./timing { end_of }
import ./turn

// What one press did. Only a gap that isn't past is tried.
pub data Tally {
  songs_added: Size = 0,
  gaps_tried: Size = 0,
  gaps_open: Size = 0,
  // Whether any song was allowed in any of those gaps, even one that was too long.
  had_songs: Bool = false,
}

// **Each row is still there, with its start and its time on air.** The margin before it is the
// same, unless that was a gap, and a gap doesn't become an overrun.
pub spec fn keeps_rows(was: Order, now: Order) -> Bool {
  every i in 0..was.rows.size {
    any j in 0..now.rows.size { is_kept(was, i, now, j) }
  }
}

pub spec fn is_kept(was: Order, i: Int, now: Order, j: Int) -> Bool {
  0 <= i < was.rows.size
    and 0 <= j < now.rows.size
    and now.rows[j] == was.rows[i]
    and now.start_of(j) == was.start_of(i)
    and now.over_at(j + 1) == was.over_at(i + 1)
    and (now.margin_before(j) == was.margin_before(i)
      or 0 <= now.margin_before(j) < was.margin_before(i))
}

// **Each row that's new is a song from the library that wasn't passed over.**
pub spec fn adds_only_songs(was: Order, now: Order, music: Music, passed_over: Set<Text>) -> Bool {
  every row in now.rows {
    was.rows.has(row)
      or any song in music.songs { row == song.to_row() and not passed_over.has(song.key) }
  }
}

// Plans the gap before each bulletin from row `first` to just above row `end`, in order.
// `passed_over` has the keys of songs to leave out.
pub fn plan(
  edit order: Order,
  first: Size,
  end: Size,
  music: Music,
  passed_over: Set<Text>,
) -> Tally {
  require end <= order.rows.size

  claim order.sign_on == old order.sign_on
  claim fixed_times(order.rows) == fixed_times(old order.rows)
  claim order.rows.size == old order.rows.size + result.songs_added
  claim keeps_rows(old order, order)
  claim adds_only_songs(old order, order, music, passed_over)
  claim adds_no_repeat(music.limit, plays(old order), plays(order), music.other_days)
  claim every i in 0..old order.rows.size {
    if (old order).has_gone_out(i) { order.rows[i] == (old order.rows)[i] }
  }

  claim every set: List<Song> {
    if end == first + 1 and is_offer(set, old order, first, music) and avoids(set, passed_over) {
      moved = first + result.songs_added
      order.rows[moved] == (old order.rows)[first] and order.margin_before(moved) == 0
    }
  }

  spec was = order
  spec at_first = plays(order)
  gone_out = order.gone_out_count()
  proof all_kept(order)
  var tally = Tally {}
  for index in max(first, gone_out)..end {
    invariant order.sign_on == was.sign_on and fixed_times(order.rows) == fixed_times(was.rows)
    invariant order.rows.size == was.rows.size + tally.songs_added
    invariant every i in 0..gone_out { order.rows[i] == was.rows[i] }
    invariant keeps_rows(was, order)
    invariant adds_only_songs(was, order, music, passed_over)
    invariant adds_no_repeat(music.limit, at_first, plays(order), music.other_days)
    invariant if index == first { order == was }
    invariant every set: List<Song> {
      if index == first + 1 and is_offer(set, was, first, music) and avoids(set, passed_over) {
        moved = first + tally.songs_added
        order.rows[moved] == was.rows[first] and order.margin_before(moved) == 0
      }
    }

    bulletin = index + tally.songs_added
    if not order.rows[bulletin].is_bulletin() { continue }
    slot = order.slots()[bulletin]
    if slot.margin() <= 0 { continue }

    (songs, had_songs) = choose_songs(order, bulletin, music, passed_over)
    spec before = order
    order.add_songs(bulletin, songs)
    spec (today, later) = (plays(before), plays(order))
    proof fills_gap(before, order, bulletin, songs)
    proof still_kept(was, before, order, bulletin, songs.size)
    proof still_no_repeat(at_first, before, order, bulletin, songs, music, today, later)
    prove adds_no_repeat(music.limit, at_first, plays(order), music.other_days)

    tally.songs_added += songs.size
    tally.gaps_tried += 1
    if songs.sum(song => song.length) < slot.margin() { tally.gaps_open += 1 }
    if had_songs { tally.had_songs = true }
  }

  tally
}

// Returns the songs for the gap before a bulletin, and whether there were any to choose from.
fn choose_songs(
  order: Order,
  bulletin: Size,
  music: Music,
  passed_over: Set<Text>,
) -> (List<Song>, Bool) {
  proved require order.margin_before(bulletin) > 0

  claim playlist.fits(result.0, order.margin_before(bulletin))
  claim every song in result.0 {
    end = order.start_of(bulletin)
    start = end - order.margin_before(bulletin)
    music.songs.has(song)
      and not passed_over.has(song.key)
      and repeats.allows(music.limit, plays(order), music.other_days, song.key, start, end)
  }

  claim every set: List<Song> {
    if is_offer(set, order, bulletin, music) and avoids(set, passed_over) {
      result.0.sum(song => song.length) >= order.margin_before(bulletin)
    }
  }

  (slot, today) = (order.slots()[bulletin], plays(order))
  var allowed = music.allowed(today, slot, passed_over)
  turn.sort(edit allowed, today, music.turn_days, slot.ready, slot.start)
  songs = playlist.choose(allowed, slot.margin(), today[..bulletin], music.artists)
  (songs, not allowed.is_empty())
}
