// Why a change that leaves alone the rows that have gone out leaves their gaps and overruns too.
part of order

pub proof fn past_is_kept(was: Order, now: Order) {
  require now.sign_on == was.sign_on
  require every i in 0..was.rows.size {
    if was.has_gone_out(i) { i < now.rows.size and now.rows[i] == was.rows[i] }
  }

  claim keeps_the_past(was, now)

  prove every i in 0..was.rows.size {
    if was.has_gone_out(i) and was.rows[i].is_bulletin() {
      now.margin_before(i) == was.margin_before(i)
    }
  } by {
    timing.same_above(was.sign_on, was.rows, now.rows, i, i)
  }
}
