// Why the rules hold across a whole press. One gap's songs move no other row, and start inside that
// gap. So the plays that each gap is checked against are the ones that the finished day has.
part of planner

// `now` is `was` with `count` more rows just before the bulletin, and no other is timed
// differently.
spec fn is_filled(was: Order, now: Order, bulletin: Int, count: Int) -> Bool {
  now.rows.size == was.rows.size + count
    and 0 <= bulletin < was.rows.size
    and count >= 0
    and (every i in 0..bulletin { is_kept(was, i, now, i) })
    and every i in bulletin..was.rows.size { is_kept(was, i, now, i + count) }
}

spec fn start_in_gap(was: Order, now: Order, bulletin: Int, count: Int) -> Bool {
  end = was.start_of(bulletin)
  every i in bulletin..(bulletin + count) {
    end - was.margin_before(bulletin) <= now.start_of(i) <= end
  }
}

proof fn fills_gap(was: Order, now: Order, bulletin: Int, songs: [Song]) {
  require was.margin_before(bulletin) > 0, playlist.fits(songs, was.margin_before(bulletin))
  require now.sign_on == was.sign_on
  require timing.has_more_items(was.rows, now.rows, bulletin, songs.size)
  require end_of(was.sign_on, now.rows, bulletin + songs.size, :in_full)
    == end_of(was.sign_on, was.rows, bulletin, :in_full) + songs.sum(song => song.length)
  require end_of(was.sign_on, now.rows, bulletin + songs.size, :overlapped)
    == end_of(was.sign_on, was.rows, bulletin, :overlapped)
      + songs.sum(song => song.length - song.fade)

  claim is_filled(was, now, bulletin, songs.size)
  claim start_in_gap(was, now, bulletin, songs.size)
  claim now.margin_before(bulletin + songs.size)
    == max(was.margin_before(bulletin) - songs.sum(song => song.length), 0)

  spec count = songs.size
  timing.overlaps_never_delay(was.sign_on, was.rows, bulletin)
  timing.others_are_kept(was.sign_on, was.rows, now.rows, bulletin, count, was.start_of(bulletin))
  prove now.rows[bulletin + count] == was.rows[bulletin]
  prove now.margin_before(bulletin + count)
    == max(was.margin_before(bulletin) - songs.sum(song => song.length), 0)
}

proof fn all_kept(order: Order) { claim keeps_rows(order, order) }

proof fn still_kept(first: Order, was: Order, now: Order, bulletin: Int, count: Int) {
  require keeps_rows(first, was), is_filled(was, now, bulletin, count)

  claim keeps_rows(first, now)
}

spec fn are_plays_of(today: [Play], order: Order) -> Bool {
  today.size == order.rows.size and every i in 0..today.size {
    today[i].key == title_key(order.rows[i].title) and today[i].time == order.start_of(i)
  }
}

spec fn may_add(
  limit: Limit,
  today: [Play],
  other_days: [Play],
  added: [Play],
  from: Int,
  to: Int,
) -> Bool {
  (every play in added {
    from <= play.time <= to and repeats.allows(limit, today, other_days, play.key, from, to)
  })
    and every j in 0..added.size {
      every i in 0..j { added[i].key != added[j].key }
    }
}

proof fn at_most_one(added: [Play], key: Text) {
  require every j in 0..added.size {
    every i in 0..j { added[i].key != added[j].key }
  }

  claim added.count(other => other.key == key) <= 1

  if added.size > 0 { at_most_one(added[..added.size - 1], key) }
}

proof fn stays_within(
  limit: Limit,
  today: [Play],
  now: [Play],
  other_days: [Play],
  added: [Play],
  at: Int,
  from: Int,
  to: Int,
  play: Play,
) {
  require 0 <= at <= today.size, now == today[..at] + added + today[at..]
  require may_add(limit, today, other_days, added, from, to)

  claim if added.has(play)
      or (today.has(play) and repeats.is_within(limit, today, other_days, play)) {
    repeats.is_within(limit, now, other_days, play)
  }

  claim added.has(play) or now.count_of(play) == today.count_of(play)

  at_most_one(added, play.key)
  prove now.count(other => other.key == play.key)
    == today.count(other => other.key == play.key) + added.count(other => other.key == play.key)
  prove now.count(other => repeats.is_too_close(limit, other, play))
    == today.count(other => repeats.is_too_close(limit, other, play))
      + added.count(other => repeats.is_too_close(limit, other, play))
  prove added.count(other => repeats.is_too_close(limit, other, play))
    <= added.count(other => other.key == play.key)
  if added.has(play) {
    prove every other in today + other_days { not repeats.is_too_close(limit, other, play) }
    prove every other in today { not repeats.is_too_close(limit, other, play) }
  } else if today.has(play) {
    prove every other in added { not repeats.is_too_close(limit, other, play) }
  }
}

proof fn still_no_repeat(
  first: [Play],
  was: Order,
  now: Order,
  bulletin: Int,
  songs: [Song],
  music: Music,
  today: [Play],
  later: [Play],
) {
  require are_plays_of(today, was), are_plays_of(later, now)
  require is_filled(was, now, bulletin, songs.size), start_in_gap(was, now, bulletin, songs.size)
  require every i in 0..songs.size { title_key(now.rows[bulletin + i].title) == songs[i].key }
  require playlist.are_different(songs)
  require every song in songs {
    end = was.start_of(bulletin)
    start = end - was.margin_before(bulletin)
    repeats.allows(music.limit, today, music.other_days, song.key, start, end)
  }

  require adds_no_repeat(music.limit, first, today, music.other_days)

  claim adds_no_repeat(music.limit, first, later, music.other_days)

  spec end = was.start_of(bulletin)
  spec start = end - was.margin_before(bulletin)
  spec added = later[bulletin..bulletin + songs.size]

  // The plays above the gap are as they were.
  prove every i in 0..bulletin { later[i] == today[i] } by { prove is_kept(was, i, now, i) }

  prove every i in 0..songs.size {
    added[i].key == songs[i].key and start <= added[i].time <= end
  }

  prove every play in later {
    later.count_of(play) <= first.count_of(play)
      or repeats.is_within(music.limit, later, music.other_days, play)
  } by {
    stays_within(music.limit, today, later, music.other_days, added, bulletin, start, end, play)
  }
}
