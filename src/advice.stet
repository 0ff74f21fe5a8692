// What to do about the gap or the overrun before a bulletin.
import ./cuts { Cut }
import ./library { Song }
import ./music { Music }
import ./offers { PassedOver, is_offer }
import ./order { Order }
import ./swaps { Swap }

pub type Advice =
  | on_time
  // `left` is how much of the overrun the cuts would leave.
  | cut(cuts: List<Cut>, left: Int)
  | play(List<Song>)
  // No songs fit the gap, but a longer one in place of another would close it.
  | swap(Swap)
  | no_songs
  // The bulletin has gone out, so the gap or the overrun before it has already happened.
  | past_gap
  | past_overrun

// **Advice answers the true gap or overrun,** and its figures are exact.
pub spec fn is_sound(advice: Advice, order: Order, bulletin: Int, music: Music) -> Bool {
  margin = order.margin_before(bulletin)
  match advice {
    :on_time => margin == 0
    :cut(chosen, left) => margin < 0
      and not order.has_gone_out(bulletin)
      and cuts.are_sound(chosen, order, bulletin)
      and cuts.are_just_enough(chosen, order, bulletin, -margin)
      and left == max(-margin - cuts.saved_by(chosen), 0)
    :play(songs) => is_offer(songs, order, bulletin, music)
    :swap(offered) => swaps.is_swap(offered.index, offered.song, order, bulletin, music)
    :no_songs => margin > 0 and not order.has_gone_out(bulletin)
    :past_gap => margin > 0 and order.has_gone_out(bulletin)
    :past_overrun => margin < 0 and order.has_gone_out(bulletin)
  }
}

pub fn advise(order: Order, bulletin: Size, music: Music, passed_over: PassedOver) -> Advice {
  require bulletin < order.rows.size

  claim is_sound(result, order, bulletin, music)

  margin = order.slots()[bulletin].margin()
  if margin == 0 { return :on_time }
  if order.is_past(bulletin) {
    return if margin > 0 { :past_gap } else { :past_overrun }
  }

  if margin < 0 {
    chosen = cuts.choose(order, bulletin, -margin)
    return :cut(chosen, max(-margin - chosen.sum(cut => cut.saving), 0))
  }

  if offers.choose(order, bulletin, music, passed_over) is some(songs) { return :play(songs) }

  // A swap cuts a song that the presenter wanted, so it's the last resort.
  if swaps.find(order, bulletin, music, passed_over.ever) is some(swap) { return :swap(swap) }
  :no_songs
}
