// Chooses the songs to offer for a gap, with regard to those that the presenter has passed over.
import ./fill
import ./library { Song }
import ./music { Music, plays }
import ./order { Order }
import ./repeats

// The keys of the songs that the presenter has passed over with `n`.
pub data PassedOver {
  ever: Set<Text> = Set(),
  // Those since the offers last ran out, so that `n` can go round them again.
  this_round: Set<Text> = Set(),
}

// **An offer fills a gap that isn't past with songs from the library, each within the limit on
// repeats.**
pub spec fn is_offer(songs: [Song], order: Order, bulletin: Int, music: Music) -> Bool {
  gap = order.margin_before(bulletin)
  end = order.rows.get(bulletin)?.fixed_time() else return false
  gap > 0 and not order.has_gone_out(bulletin) and fill.fills(songs, gap) and every song in songs {
    music.songs.has(song)
      and repeats.allows(music.limit, plays(order), music.other_days, song.key, end - gap, end)
  }
}

pub spec fn avoids(songs: [Song], keys: Set<Text>) -> Bool {
  every song in songs { not keys.has(song.key) }
}

// Tries up to three times, and lets in more of the songs that were passed over each time. It stops
// early once it has left none out, since another search would find no more.
pub fn choose(order: Order, bulletin: Size, music: Music, passed_over: PassedOver) -> List<Song>? {
  proved require order.margin_before(bulletin) > 0, not order.has_gone_out(bulletin)

  // Songs that the presenter has never passed over are best.
  fresh = find(order, bulletin, music, passed_over.ever)
  if fresh is not none or passed_over.ever.is_empty() { return fresh }

  // Those from an earlier round come next, so that `n` still moves on after the offers have run
  // out.
  earlier = find(order, bulletin, music, passed_over.this_round)
  if earlier is not none or passed_over.this_round.is_empty() { return earlier }

  // A song that was just passed over, perhaps for another gap, is still better than silence.
  find(order, bulletin, music, Set())
}

// Finds an offer with none of the songs whose keys are in `left_out`.
pub fn find(order: Order, bulletin: Size, music: Music, left_out: Set<Text>) -> List<Song>? {
  proved require order.margin_before(bulletin) > 0, not order.has_gone_out(bulletin)

  claim if result is some(songs) {
    is_offer(songs, order, bulletin, music) and avoids(songs, left_out)
  }

  // **If an offer could be made, one is,** with as few songs as will do.
  claim every set: List<Song> {
    if is_offer(set, order, bulletin, music) and avoids(set, left_out) {
      result is some(songs) and songs.size <= set.size
    }
  }

  gap = order.slots()[bulletin]
  fill.find(music.allowed(plays(order), gap, left_out), gap.margin())
}
