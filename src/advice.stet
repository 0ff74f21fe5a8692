// What to do about the gap or the overrun before a bulletin.
import ./cuts { Cut }
import ./fill
import ./library { Song }
import ./music { Music, plays }
import ./order { Order }
import ./repeats
import ./swaps { Swap }

pub type Advice =
  | on_time
  // `left` is how much of the overrun the cuts would leave.
  | cut(cuts: List<Cut>, left: Int)
  | play(List<Song>)
  // No songs fit the gap, but a longer one in place of another would close it.
  | swap(Swap)
  | no_songs
  // The bulletin has gone out, so the gap or the overrun before it has already happened.
  | past_gap
  | past_overrun

// **An offer fills a gap that isn't past with songs from the library, each within the limit on
// repeats.**
pub spec fn is_offer(songs: [Song], order: Order, bulletin: Int, music: Music) -> Bool {
  gap = order.margin_before(bulletin)
  end = order.rows.get(bulletin)?.fixed_time() else return false
  gap > 0 and not order.has_gone_out(bulletin) and fill.fills(songs, gap) and every song in songs {
    music.songs.has(song)
      and repeats.allows(music.limit, plays(order), music.other_days, song.key, end - gap, end)
  }
}

pub spec fn avoids(songs: [Song], keys: Set<Text>) -> Bool {
  every song in songs { not keys.has(song.key) }
}

// **Advice answers the true gap or overrun,** and its figures are exact.
pub spec fn is_sound(advice: Advice, order: Order, bulletin: Int, music: Music) -> Bool {
  margin = order.margin_before(bulletin)
  match advice {
    :on_time => margin == 0
    :cut(chosen, left) => margin < 0
      and not order.has_gone_out(bulletin)
      and cuts.are_sound(chosen, order, bulletin)
      and cuts.are_just_enough(chosen, order, bulletin, -margin)
      and left == max(-margin - cuts.saved_by(chosen), 0)
    :play(songs) => is_offer(songs, order, bulletin, music)
    :swap(offered) => swaps.is_swap(offered.index, offered.song, order, bulletin, music)
    :no_songs => margin > 0 and not order.has_gone_out(bulletin)
    :past_gap => margin > 0 and order.has_gone_out(bulletin)
    :past_overrun => margin < 0 and order.has_gone_out(bulletin)
  }
}

// `passed_over` has the keys of songs that the presenter doesn't want.
pub fn advise(order: Order, bulletin: Size, music: Music, passed_over: Set<Text>) -> Advice {
  require bulletin < order.rows.size

  claim is_sound(result, order, bulletin, music)
  claim result is not :swap(_)  // That's a last resort, which `App.advice` adds.
  claim if result is :play(songs) { avoids(songs, passed_over) }

  // **If an offer could be made, one is,** with as few songs as will do.
  claim every set: List<Song> {
    if is_offer(set, order, bulletin, music) and avoids(set, passed_over) {
      result is :play(songs) and songs.size <= set.size
    }
  }

  slot = order.slots()[bulletin]
  if slot.margin() == 0 { return :on_time }
  if order.is_past(bulletin) {
    return if slot.margin() > 0 { :past_gap } else { :past_overrun }
  }

  if slot.margin() < 0 {
    overrun = -slot.margin()
    chosen = cuts.choose(order, bulletin, overrun)
    return :cut(chosen, max(overrun - chosen.sum(cut => cut.saving), 0))
  }

  allowed = music.allowed(plays(order), slot, passed_over)
  if fill.find(allowed, slot.margin()) is some(songs) { :play(songs) } else { :no_songs }
}
