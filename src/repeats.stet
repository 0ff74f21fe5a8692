// The station's limit on repeats, and which songs it rules out.
import json { Json }
import ./seconds { minute }

type PlayCount = Int where it >= 1

pub data Limit is Json {
  // The least time between two starts of a song.
  rest_minutes: u32 = 180,
  // The most times that a song may be in one day's running order.
  plays_per_day: PlayCount = 3,
}

pub fn Limit.rest(self) -> Int {
  claim result == @rest_minutes * 60

  Int(@rest_minutes) * minute
}

// A song's start, aired or planned, in seconds since the midnight that begins the open day.
pub data Play { key: Text, time: Int }

// **A song keeps to the limit** if it has a play left today, and wherever it starts from `from` to
// `to`, it's a full rest away from each of its other plays, earlier or later.
pub spec fn allows(
  limit: Limit,
  today: [Play],
  other_days: [Play],
  key: Text,
  from: Int,
  to: Int,
) -> Bool {
  today.count(play => play.key == key) < limit.plays_per_day and every play in today + other_days {
    if play.key == key {
      from - play.time >= limit.rest() or play.time - to >= limit.rest()
    }
  }
}

pub spec fn is_too_close(limit: Limit, a: Play, b: Play) -> Bool {
  a.key == b.key and -limit.rest() < a.time - b.time < limit.rest()
}

// Whether one of today's plays keeps to the limit. The one play that may be too close is itself.
pub spec fn is_within(limit: Limit, today: [Play], other_days: [Play], play: Play) -> Bool {
  today.count(other => other.key == play.key) <= limit.plays_per_day
    and today.count(other => is_too_close(limit, other, play)) <= 1
    and every other in other_days { not is_too_close(limit, other, play) }
}

// **Each play that's new keeps to the limit,** among all the others, old and new.
pub spec fn adds_no_repeat(limit: Limit, was: [Play], now: [Play], other_days: [Play]) -> Bool {
  every play in now {
    now.count_of(play) <= was.count_of(play) or is_within(limit, now, other_days, play)
  }
}

// Returns the keys of the songs that would break the limit by starting somewhere from `from` to
// `to`. Offers, plans and swaps all leave those out.
pub fn barred(limit: Limit, today: [Play], other_days: [Play], from: Int, to: Int) -> Set<Text> {
  claim every key: Text {
    result.has(key) or allows(limit, today, other_days, key, from, to)
  }

  // No song is barred without cause.
  claim every key: Text {
    if result.has(key) { not allows(limit, today, other_days, key, from, to) }
  }

  var keys = played_out(limit, today)
  for play in today + other_days {
    if from - limit.rest() < play.time < to + limit.rest() { keys.add(play.key) }
  }

  keys
}

fn played_out(limit: Limit, today: [Play]) -> Set<Text> {
  claim every key: Text {
    result.has(key) == (today.count(play => play.key == key) >= limit.plays_per_day)
  }

  var keys = Set<Text>(), counts = Map<Text, Int>()
  for at, play in today {
    invariant every key: Text {
      (counts.get(key) else 0) == today[..at].count(earlier => earlier.key == key)
    }

    invariant every key: Text {
      keys.has(key) == ((counts.get(key) else 0) >= limit.plays_per_day)
    }

    counts.increment(play.key)
    if counts[play.key] >= limit.plays_per_day { keys.add(play.key) }
  }

  keys
}
