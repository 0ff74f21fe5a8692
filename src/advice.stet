// What to do about the gap or the overrun before a bulletin.
import ./cuts { Cut }
import ./order { Order }

pub type Advice =
  | on_time
  // `left` is how much of the overrun the cuts would leave.
  | cut(cuts: List<Cut>, left: Int)
  | no_songs

pub fn advise(order: Order, bulletin: Size) -> Advice {
  require bulletin < order.rows.size

  claim if result is :cut(chosen, _) {
    every cut in chosen { cuts.may_be_cut(order, cut.index) }
  }

  slot = order.slots()[bulletin]
  if slot.margin() == 0 { return :on_time }
  if slot.margin() < 0 {
    overrun = -slot.margin()
    chosen = cuts.choose(order, bulletin, overrun)
    return :cut(chosen, max(overrun - chosen.sum(cut => cut.saving), 0))
  }

  :no_songs
}
